#!/usr/bin/env node
// Looks at the pixels that Chromium paints for the built site, which a page test can't do.
import assert from "node:assert/strict"
import { inChromium } from "./support/chromium.mjs"

// With the hinges unknown, the top lid is inked and the bottom one is penciled. Each box is a left,
// a top, a right and a bottom, in the pattern's own millimeters.
const address = "/?answers=tucked_under.no_peg_hole"
const boxes = {
  blank: [-180, -50, -80, -10],
  inkFill: [20, -50, 120, -10],
  pencilFill: [20, 160, 120, 200],
  inkLine: [-3, -55, 3, -42],
  pencilLine: [-3, 192, 3, 205],
}

async function check(tab) {
  const seen = {}
  for (const [name, box] of Object.entries(boxes)) {
    seen[name] = await look(tab, await tab.run(placeOnScreen, box))
  }

  const fill = name => seen.blank.lightness - seen[name].lightness
  const line = name => seen.blank.lightness - seen[name].darkest
  const expect = (isTrue, rule) => assert.ok(isTrue, `${rule}: ${JSON.stringify(seen)}`)
  expect(line("inkLine") > 170, "an ink line should be nearly black")
  expect(line("pencilLine") > 50, "a pencil line should show")
  expect(line("pencilLine") < 0.75 * line("inkLine"), "pencil should be much paler than ink")
  expect(fill("inkFill") > 14, "an inked panel should be filled in")
  expect(fill("pencilFill") < fill("inkFill") / 2, "a penciled panel should hardly be filled")

  seen.paper = await look(tab, { x: 1000, y: 20, width: 60, height: 20 })
  const [red, green, blue] = seen.paper.color
  expect(red > green && green > blue + 10 && blue > 190, "the paper should be cream")
  assert.deepEqual(await tab.run(stylesNotStruckOut), ["Reverse tuck end", "Straight tuck end"])
}

// The inner edge of each of the base's four slots, and how it's drawn after each run of answers.
const slotEdges = [7, 143].flatMap(y => [40, 100].map(x => [x - 10, y - 2, x + 10, y + 2]))
const slotsAfter = {
  "open_tray.cant_tell-walls.cant_tell-corners": "pencil",
  "box.raised_walls.cant_tell-top.cant_tell-walls.cant_tell-tucks.cant_tell-corners": "pencil",
  "cant_tell-shape.raised_walls.cant_tell-top.plain_walls": "ink",
  "box.side_seam": "nothing",
}

async function checkSlots(tab) {
  for (const [answers, expected] of Object.entries(slotsAfter)) {
    await tab.visit(`/?answers=${answers}`)
    const base = await look(tab, await tab.run(placeOnScreen, [30, 30, 110, 120]))
    for (const edge of slotEdges) {
      const line = base.lightness - (await look(tab, await tab.run(placeOnScreen, edge))).darkest
      const seen = line > 150 ? "ink" : line > 40 ? "pencil" : line < 5 ? "nothing" : "a smudge"
      assert.equal(seen, expected, `after ${answers}, a slot is ${line} darker than the base`)
    }
  }
}

async function look(tab, box) {
  const { data } = await tab.call("Page.captureScreenshot", { clip: { ...box, scale: 1 } })
  return tab.run(measure, data)
}

// The next three run in the page.
function placeOnScreen([left, top, right, bottom]) {
  const { a: scale, e: x, f: y } = document.querySelector(".sheet .flat").getScreenCTM()
  return {
    x: x + left * scale,
    y: y + top * scale,
    width: (right - left) * scale,
    height: (bottom - top) * scale,
  }
}

function stylesNotStruckOut() {
  return [...document.querySelectorAll(".field li span")]
    .filter(name => getComputedStyle(name).textDecorationLine != "line-through")
    .map(name => name.textContent)
}

async function measure(base64Png) {
  const bytes = Uint8Array.from(atob(base64Png), byte => byte.charCodeAt(0))
  const picture = await createImageBitmap(new Blob([bytes]))
  const pen = new OffscreenCanvas(picture.width, picture.height).getContext("2d")
  pen.drawImage(picture, 0, 0)
  const { data } = pen.getImageData(0, 0, picture.width, picture.height)
  const pixels = Array.from({ length: data.length / 4 }, (_, at) => data.slice(4 * at, 4 * at + 3))
  const mean = numbers => numbers.reduce((sum, number) => sum + number, 0) / numbers.length
  const color = [0, 1, 2].map(channel => mean(pixels.map(pixel => pixel[channel])))
  const darkest = pixels.reduce((least, pixel) => Math.min(least, mean(pixel)), 255)
  return { color, lightness: mean(color), darkest }
}

await inChromium(async tab => {
  // At this density a thin line covers whole pixels, and without motion the ink is dry at once.
  const screen = { width: 1280, height: 800, deviceScaleFactor: 3, mobile: false }
  await tab.call("Emulation.setDeviceMetricsOverride", screen)
  for (const colorScheme of ["light", "dark"]) {
    await tab.call("Emulation.setEmulatedMedia", {
      features: [
        { name: "prefers-reduced-motion", value: "reduce" },
        { name: "prefers-color-scheme", value: colorScheme },
      ],
    })

    await tab.visit(address)
    await check(tab)
  }

  await checkSlots(tab)
})
