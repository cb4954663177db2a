#!/usr/bin/env node
// Asks for a plan while the search's script is slow to arrive, which a page test can't arrange.
import assert from "node:assert/strict"
import { setTimeout as sleep } from "node:timers/promises"
import { at, withTab } from "./lib/chromium.mjs"

const notLoaded = "The search couldn't be loaded. Check your connection, and try again."
const freePlan = "1 item left to move. Tonight will then cost 0 points."

// One turn makes it free.
const backwardMilk = [at("milk", 300, 100, { heading: 12 }), at("soup", 100, 270, { due: 0 })]

// What the page has said by the time that the search ends, or five seconds are up. The page keeps
// the time, so that a busy machine delays its timer and this one alike.
async function ask(tab) {
  await tab.click("Show me how")
  await tab.until(() => document.querySelector("dialog[open]") != null)
  return tab.run(async () => {
    const strip = document.querySelector("#plan")
    const untilThinking = wanted => new Promise(resolve => {
      new MutationObserver(() => (strip.textContent == "Thinking…") == wanted && resolve())
        .observe(strip, { childList: true, subtree: true })
    })

    const earlier = [...document.querySelectorAll(".toast > span")]
    const started = untilThinking(true)
    document.querySelector("dialog[open] .primary").click()
    await started
    await Promise.race([untilThinking(false), new Promise(resolve => setTimeout(resolve, 5000))])
    const notices = [...document.querySelectorAll(".toast > span")].filter(it => !earlier.includes(it))
    return [strip, ...notices].map(it => it.textContent).join("")
  })
}

async function expectNoPlan(tab) {
  assert.deepEqual(await tab.texts("#plan, .outline, .helped"), [""])
  assert.deepEqual(await tab.run(() => JSON.parse(localStorage.week).helped ?? []), [])
}

// Opens a shelf, and has the server await `stall(n)` before it answers the script's nth request.
function withStall(items, stall, steps) {
  let requests = 0
  return withTab(async tab => {
    await tab.openWith(items)
    await steps(tab)
  }, { beforeAnswer: path => path.includes("worker") && stall(++requests) })
}

await withStall(backwardMilk, n => n == 1 && sleep(6000), async tab => {
  assert.equal(await ask(tab), notLoaded)
  await sleep(2500)
  await expectNoPlan(tab)
  assert.equal(await ask(tab), freePlan)
})

// Its lanes can't all fit, and no other packing is cheaper.
const hopeless = [
  at("lasagna", 74, 290, { due: 0 }),
  at("curry", 224, 290, { due: 0 }),
  at("tacos", 374, 290, { due: 0 }),
  at("chicken", 524, 290, { due: 0 }),
  at("cake", 300, 60, { due: 0 }),
]

const connections = {
  quick: { stall: () => {}, delivers: true },
  slow: { stall: n => n == 1 && sleep(3000), delivers: true },
  hung: { stall: () => new Promise(() => {}), delivers: false },
  broken: { stall: () => Promise.reject(), delivers: false },
}

// Whatever the connection does, the page speaks of the shelf just when the search could run.
for (const [name, { stall, delivers }] of Object.entries(connections)) {
  for (const [items, answer] of [[backwardMilk, freePlan], [hopeless, "I found nothing better."]]) {
    await withStall(items, stall, async tab => {
      const said = await ask(tab)
      assert.equal(said, delivers ? answer : notLoaded, `on a ${name} connection it said: ${said}`)
      if (said != freePlan) await expectNoPlan(tab)
    })
  }
}
