#!/usr/bin/env node
// The first half of a double click can put any link or button under the pointer, depending on the
// window and the scroll. So this aims a second half at each one, which a page test can't do.
import assert from "node:assert/strict"
import { inChromium } from "./support/chromium.mjs"

// One of each kind of screen, with all that it can offer.
const screens = {
  "a question after a change": "/?answers=box&was=peaked&was_checks=tongued_floor-differs",
  "a reopened question": "/?answers=box.side_seam.tucked_top&change=body",
  "a call to tear": "/?answers=box.locked_under.cant_tell-floor",
  "a tie": "/?answers=glued_top.cant_tell-end_edge.cant_tell-inner_flap",
  "a named plate": "/?answers=peaked&checks=tongued_floor-differs&size=180x100x120x0.6mm",
  "another plate": "/?answers=band&size=180x100x120x0.6mm&plate=gable",
}

async function press(tab, spot, clickCount, timestamp) {
  const event = { ...spot, button: "left", clickCount, timestamp }
  for (const type of ["mousePressed", "mouseReleased"]) {
    await tab.call("Input.dispatchMouseEvent", { type, ...event })
  }
}

// Returns the names of the controls that a press with this count sets off.
async function setOff(tab, address, clickCount, limit = Infinity) {
  const names = []
  await tab.visit(address)
  for (let index = 0; names.length < limit; index++) {
    const control = await tab.run(bringIntoSight, ["a, button", index])
    if (!control) break
    const before = await tab.run(shown)

    // A click on the margin first, or Stet would take this for part of the last button's press.
    await press(tab, { x: 2, y: 2 }, 1)
    await press(tab, control.spot, clickCount)
    if (await tab.run(shown) == before) continue
    names.push(control.name)
    await tab.visit(address)
  }

  return names
}

// Clicks the first match of each selector in turn, in one run of clicks that are `gap` seconds apart.
async function clickInARun(tab, address, gap, selectors) {
  await tab.visit(address)
  const start = Date.now() / 1000
  for (const [index, selector] of selectors.entries()) {
    const { spot } = await tab.run(bringIntoSight, [selector, 0])
    await press(tab, spot, index + 1, start + index * gap)
    await tab.run(shown)
  }

  return tab.run(() => ({ query: location.search, selected: getSelection().toString() }))
}

// The next two run in the page.
function bringIntoSight([selector, index]) {
  const control = document.querySelectorAll(selector)[index]
  if (!control) return null
  control.scrollIntoView({ block: "center", behavior: "instant" })
  const { x, y, width, height } = control.getClientRects()[0]
  const spot = { x: x + width / 2, y: y + height / 2 }
  if (!control.contains(document.elementFromPoint(spot.x, spot.y))) throw "a control is covered"
  return { spot, name: control.ariaLabel ?? control.textContent }
}

async function shown() {
  await new Promise(requestAnimationFrame)
  const fields = [...document.querySelectorAll("input")].map(field => field.value)
  return JSON.stringify([location.href, document.body.innerText, fields])
}

await inChromium(async tab => {
  const screen = { width: 1024, height: 768, deviceScaleFactor: 1, mobile: false }
  await tab.call("Emulation.setDeviceMetricsOverride", screen)
  await tab.call("Page.setDownloadBehavior", { behavior: "deny" })
  const faults = []
  for (const [name, address] of Object.entries(screens)) {
    assert.notDeepEqual(await setOff(tab, address, 1, 1), [], `a click should count on ${name}`)
    for (const control of await setOff(tab, address, 2)) faults.push(`${name}: ${control}`)
  }

  assert.deepEqual(faults, [], `a second half set off ${faults.length} controls`)

  // A third click only counts if it comes half a second after the first.
  const undone = "/?answers=band&was=peaked"
  const run = [".report a", ".notes a", ".notes a"]
  assert.equal((await clickInARun(tab, undone, 0.2, run)).query, "?answers=peaked")
  assert.equal((await clickInARun(tab, undone, 0.3, run)).query, "?answers=")

  // A double click selects a word, unless it began on a control.
  assert.notEqual((await clickInARun(tab, undone, 0.1, ["h1", "h1"])).selected, "")
  assert.equal((await clickInARun(tab, undone, 0.1, [".report a", "h1"])).selected, "")
})
