#!/usr/bin/env node
// The double presses that a page test can't make: a slow one whose mouse slips, and a double tap.
import assert from "node:assert/strict"
import { withPage } from "./chromium.mjs"

async function slowDoubleClick(page, spot) {
  await page.mouse("mousePressed", spot)
  await page.mouse("mouseReleased", spot)
  await page.pause()
  const slipped = { x: spot.x + 6, y: spot.y + 1 }
  await page.mouse("mousePressed", spot, 2)
  await page.mouse("mouseMoved", slipped, 0)
  await page.mouse("mouseReleased", slipped, 2)
}

// Each touch is given its time, so that a busy machine doesn't make it two single taps.
async function doubleTap(page, spot) {
  const start = Date.now() / 1000
  const touches = [[spot], [], [{ x: spot.x + 3, y: spot.y + 2 }], []]
  for (const [i, touchPoints] of touches.entries()) {
    const type = touchPoints.length ? "touchStart" : "touchEnd"
    await page.send("Input.dispatchTouchEvent", { type, touchPoints, timestamp: start + i * 0.06 })
    if (i === 1) await page.run(() => new Promise(drawn => requestAnimationFrame(() => setTimeout(drawn))))
  }
}

await withPage(async page => {
  for (const doublePress of [slowDoubleClick, doubleTap]) {
    const press = async (name, across) => {
      await doublePress(page, await page.spotOn(name, across))
      await page.pause()
    }

    // A form opens with a month's bar under the pointer.
    await page.openExample(1024, 768)
    await press("Edit Home Close", 0.1)
    const months = (await page.texts(".monthly [type=number]")).map(Number)
    assert.deepEqual(months, [5, 7, 20, 48, 64, 50, 28, 20, 32, 24, 12, 6], doublePress.name)

    // A question closes over the year chart.
    await page.openExample(1280, 720)
    await page.click("Clear the example")
    await page.click("Back to the example")
    await press("Erase my figures")
    const shown = await page.texts("mark, .chosen-dates")
    assert.deepEqual(shown, ["77.7 days of hay", "Jul 2 to Sep 9"], doublePress.name)

    // The second pin moves nothing, so its own "Unpin" is under the pointer.
    await press("Pin Lucerne")
    await press("Pin Chicory")
    assert.equal((await page.texts(".pin")).length, 2, doublePress.name)
  }
})
