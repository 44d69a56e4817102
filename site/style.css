@import "stet/look";
@import "./charts.css";

@palette { color: #3d6b2f; gray: warm; buttons: ink }

:root {
  --radius: 3px;
  --font-heading: "Iowan Old Style", Charter, Georgia, "Liberation Serif", serif;
  --font-sans: "Helvetica Neue", Helvetica, Arial, "Liberation Sans", sans-serif;

  --paper: light-dark(#fbf8f0, #191a16);
  --rule: light-dark(#d9d3c3, #3d3e36);

  /* Each color means one thing on every chart. An ink is dark enough for text. */
  --growth-ink: light-dark(#35662a, #9bcf84);
  --spare-fill: light-dark(#cbdfb2, #34492b);
  --eaten-fill: light-dark(#ebe8d8, #292b23);
  --old-ink: light-dark(#6b675a, #a8a595);
  --gap-ink: light-dark(#8a5700, #f0bd5c);
  --gap-fill: light-dark(#f5cb70, #86621b);
  --gain-ink: light-dark(#0b6474, #6fd0e0);
  --gain-fill: light-dark(#8ccdd6, #268494);
  --loss-ink: light-dark(#ab2f25, #ff9d90);
  --loss-fill: light-dark(#dd6b5c, #c0503f);
}

html, body, dialog { background: var(--paper) }

:root:has(:modal) { overflow: hidden; scrollbar-gutter: stable }

h1, h2, h3, p, figure { margin: 0 }
h1, h2, h3 { font-family: var(--font-heading); font-weight: 700 }

.page {
  max-width: 80rem;
  margin-inline: auto;
  padding: 0 clamp(1rem, 3vw, 2.5rem) 3rem;
}

.masthead {
  display: flex;
  flex-wrap: wrap;
  align-items: baseline;
  justify-content: space-between;
  gap: 0 2rem;
  padding: 1rem 0 0.5rem;
  border-bottom: 4px double var(--foreground);

  h1 { font-size: 1.4rem }
  p { color: var(--muted-foreground); font: italic 1.05rem var(--font-heading) }
}

.lead {
  display: grid;
  grid-template-columns: minmax(0, 1fr) 16.5rem;
  gap: 2rem;
  padding-block: 1.5rem;
}

@media (width < 58rem) {
  .lead { grid-template-columns: minmax(0, 1fr) }
}

/* A notice's buttons have to stay in the window. So its words break anywhere, and are cut short if
   the notices would be too tall. */
.toasts { flex-direction: column; max-width: calc(100% - 2rem) }
.toasts:popover-open { display: flex }
.toast { min-height: 2.6rem }
.toast > span { align-self: stretch; align-content: center; overflow: hidden; overflow-wrap: anywhere }

/* If there's no room even for their buttons, the list scrolls. That cuts off the notices' shadows, so
   it waits for the fifth. Four shrink to 200 pixels, which fits a phone on its side. */
.toasts:has(> :nth-child(5)) { overflow-y: auto }
