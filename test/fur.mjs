#!/usr/bin/env node
// Reads the pixels of the view from the door, which a page test can't do.
import assert from "node:assert/strict"
import { at, withTab } from "./lib/chromium.mjs"

const packet = food => `.packet[data-food=${food}]`

async function picture(tab, style) {
  const clip = await tab.run(style => {
    const sheet = document.querySelector("#trial")
      ?? document.head.appendChild(Object.assign(document.createElement("style"), { id: "trial" }))
    sheet.textContent = `* { animation: none !important } ${style}`
    const { x, y, width, height } = document.querySelector("#doorway").getBoundingClientRect()
    return { x, y, width, height, scale: 1 }
  }, style)
  return (await tab.send("Page.captureScreenshot", { clip, optimizeForSpeed: true })).data
}

// Draws the view with no fur, and then with only the `fur` that a selector matches. It counts the
// pixels that change, those that show any of `labels` without the fur, and those that do both.
async function compare(tab, { fur, labels = ":not(*)" }) {
  const bare = `.fur { visibility: hidden } :is(${labels}) :is(.label, text) { fill: #f0f !important }`
  const pictures = [await picture(tab, bare), await picture(tab, `${bare} ${fur} { visibility: visible }`)]
  return tab.run(async pictures => {
    const [before, after] = await Promise.all(pictures.map(async png => {
      const image = await createImageBitmap(new Blob([Uint8Array.from(atob(png), c => c.charCodeAt())]))
      const pen = new OffscreenCanvas(image.width, image.height).getContext("2d")
      pen.drawImage(image, 0, 0)
      return pen.getImageData(0, 0, image.width, image.height)
    }))

    const counts = { changed: 0, label: 0, covered: 0 }, row = 4 * before.width, old = before.data
    const isMagenta = i => Math.min(old[i], old[i + 2]) - old[i + 1] > 120
    for (let i = 0; i < old.length; i += 4) {
      const isChanged = [0, 1, 2].some(color => old[i + color] != after.data[i + color])

      // A pixel on a label's edge is partly something else, which may rightly have fur on it.
      const isLabel = [0, -4, 4, -row, row].every(step => isMagenta(i + step))
      counts.changed += isChanged
      counts.label += isLabel
      counts.covered += isChanged && isLabel
    }

    return counts
  }, pictures)
}

// Food in each kind of pack, with a radius that holds it at any angle.
const radii = {
  pesto: 34, cream: 34, jam: 41, pickles: 41, ketchup: 37, cider: 37, soup: 62,
  butter: 62, cheese: 62, milk: 58, juice: 58, curry: 88, pie: 93,
}

function jumble(seed) {
  const below = n => (seed = seed * 48271 % 2147483647) % n
  const items = []
  for (let tries = 0; tries < 300; tries++) {
    const [food, radius] = Object.entries(radii)[below(Object.keys(radii).length)]
    const [x, y] = [600, 340].map(side => radius + below(side - 2 * radius))
    const hasRoom = items.every(it => {
      return it.food != food && Math.hypot(it.center.x - x, it.center.y - y) > radius + radii[it.food]
    })
    if (hasRoom) items.push(at(food, x, y, { heading: (20 + below(9)) % 24, age: below(3) }))
  }

  return items
}

await withTab(async tab => {
  await tab.send("Emulation.setDeviceMetricsOverride", {
    width: 1280, height: 800, deviceScaleFactor: 2, mobile: false,
  })

  await tab.openWith([
    at("pesto", 300, 100), at("milk", 248, 290, { age: 2 }), at("juice", 352, 290, { age: 2 }),
  ])
  assert.deepEqual(await tab.texts("#seen"), ["3 of 3 labels in sight"])
  const { label, covered } = await compare(tab, { fur: ".fur", labels: packet("pesto") })
  assert(label > 400 && covered == 0, `fur covers ${covered} of the pesto label's ${label} pixels`)
  for (const food of ["milk", "juice"]) {
    assert((await compare(tab, { fur: `${packet(food)} .fur path` })).changed > 20_000)
    assert((await compare(tab, { fur: `${packet(food)} .eye` })).changed > 1000)
  }

  for (let seed = 1; seed <= 10; seed++) {
    const items = jumble(seed)
    await tab.openWith(items)
    assert.equal((await tab.texts(".packet")).length, items.length)
    for (const { food } of items.filter(it => it.age > 0)) {
      const labels = `.packet:not([data-food=${food}])`
      const { covered } = await compare(tab, { fur: `${packet(food)} .fur`, labels })
      assert(covered == 0, `on shelf ${seed}, the ${food}'s fur covers ${covered} pixels of labels`)
    }
  }

  // Low food that has a label close behind it is still furry, and has all of both eyes.
  for (const food of ["butter", "pesto"]) {
    const shown = async (age, part, others) => {
      await tab.openWith([at(food, 300, 150, { age }), ...others])
      return (await compare(tab, { fur: `${packet(food)} .fur ${part}` })).changed
    }

    const cake = [at("cake", 300, 60)]
    const [oneCoat, twoCoats] = [await shown(1, "path", cake), await shown(2, "path", cake)]
    assert(oneCoat > 1000 && twoCoats > 1.3 * oneCoat, `${food}: ${oneCoat} and ${twoCoats} of fur`)
    const [eyes, eyesAlone] = [await shown(2, ".eye", cake), await shown(2, ".eye", [])]
    assert(eyesAlone > 500 && eyes > 0.98 * eyesAlone, `${food}: ${eyes} of ${eyesAlone} of eyes`)
  }
})
