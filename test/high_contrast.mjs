#!/usr/bin/env node
// A page test can't turn on forced colors, as a high-contrast theme does.
import assert from "node:assert/strict"
import { withPage } from "./chromium.mjs"

// Runs in the page. It gives all the words there that have less than
// WCAG's contrast for plain text, or have an outline, which the theme paints in the letters' color.
function unreadable() {
  const paint = layers => {
    const pen = new OffscreenCanvas(1, 1).getContext("2d")
    for (const layer of layers) {
      pen.fillStyle = layer
      pen.fillRect(0, 0, 1, 1)
    }
    return [...pen.getImageData(0, 0, 1, 1).data].slice(0, 3).map(it => it / 255)
  }
  const lightness = layers => {
    const [r, g, b] = paint(layers).map(it => it <= 0.04045 ? it / 12.92 : ((it + 0.055) / 1.055) ** 2.4)
    return 0.2126 * r + 0.7152 * g + 0.0722 * b + 0.05
  }
  const backgrounds = it => it ? [...backgrounds(it.parentElement), getComputedStyle(it).backgroundColor] : []
  const ownWords = it => [...it.childNodes].filter(node => node instanceof Text).map(node => node.data).join("").trim()

  const written = [...document.querySelectorAll("body *")].filter(it => it.checkVisibility() && ownWords(it))
  return written.filter(element => {
    const style = getComputedStyle(element), behind = backgrounds(element)
    const [ink, paper] = [lightness([...behind, style.color]), lightness(behind)]
    return Math.max(ink / paper, paper / ink) < 4.5 || style.webkitTextStrokeWidth !== "0px"
  }).map(ownWords)
}

// It shows a pin, a trial, the plan, a notice, both forms and a question, and ends in a trial.
const tour = [
  "Pin Chicory", "Try Lucerne", "Add to plan", "Edit the flock", "Cancel", "Edit Home Close", "Remove",
  "Back to the example", "Cancel", "Try Lucerne",
]

await withPage(async page => {
  const found = []
  for (const theme of ["dark", "light"]) {
    const read = async () => {
      found.push(...(await page.run(unreadable)).map(words => `${theme}: ${words}`))
    }

    const features = [{ name: "forced-colors", value: "active" }, { name: "prefers-color-scheme", value: theme }]
    await page.send("Emulation.setEmulatedMedia", { features })
    await page.openExample(1280, 800)
    await read()
    for (const control of tour) {
      await page.click(control)
      await read()
    }

    const [chosen, other] = await page.run(() => ["[aria-current]", ":not([aria-current])"]
      .map(it => getComputedStyle(document.querySelector(`.row-link${it}`)).backgroundColor))
    assert.notEqual(chosen, other, "the chosen row isn't marked")
  }

  assert.deepEqual([...new Set(found)], [])
})
