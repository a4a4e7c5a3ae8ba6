#!/usr/bin/env node
// Mistypes a year in a dossier of 196 clips, and times the built page's answer. That should take
// about four seconds at most, and the limit here leaves room for a slow machine.
import assert from "node:assert/strict"
import { Dossier, withBrowser } from "./support/chromium.mjs"

const limitMs = 20_000

function muchLent() {
  const dossier = new Dossier("Much lent")
  dossier.source("Signature", { made: "1649" })
  for (let number = 0; number < 28; number++) {
    const owner = dossier.clip(`Owner ${number}`, "purchase")
    for (let turn = 0; turn < 3; turn++) {
      const year = 1650 + 12 * number + 4 * turn
      const loan = dossier.clip(`Museum ${year}`, "loan")
      dossier.source(
        `Catalogue ${year}`,
        { dated: [loan, "began", `May ${year}`] },
        { dated: [loan, "ended", `July ${year}`] },
        { linked: [loan, "within", owner] },
        { linked: [loan, "within", dossier.clip(`City ${year}`, "location")] },
      )
    }
  }
  return dossier
}

// Each owner hands over to the next, and only the two ends are dated.
function chain(began) {
  const dossier = new Dossier("Chain")
  for (let number = 1; number <= 196; number++) dossier.clip(`Owner ${number}`, "purchase")
  dossier.source("Inventory", { dated: [1, "began", began] })
  for (let id = 1; id < 196; id++) dossier.source(`Deed ${id}`, { linked: [id, "passed_to", id + 1] })
  dossier.source("Sale", { dated: [196, "seen", "2000"] })
  return dossier
}

// Returns the titles of each contradiction's sources.
async function timed(tab, step, work) {
  const start = Date.now()
  await work()
  const took = Date.now() - start
  console.log(`${step}: ${took} ms`)
  assert(took < limitMs, "that's too slow")
  return tab.run(`[...document.querySelectorAll(".contradiction")].map(shown =>
    [...shown.querySelectorAll("cite")].map(cite => cite.textContent))`)
}

async function setMaking(tab, year) {
  await tab.click("Edit Signature")
  await tab.type("Date of fact 1", year)
  return timed(tab, `Saving ${year}`, () => tab.click("Save"))
}

function assertBlamesSignature(contradictions) {
  assert(contradictions.length > 0 && contradictions.every(named => named.includes("Signature")))
}

await withBrowser(async openTab => {
  const tab = await openTab()
  const dossier = muchLent()
  await tab.stock([dossier])
  assertBlamesSignature(await setMaking(tab, "1949"))
  assertBlamesSignature(await timed(tab, "Reloading", () => tab.load()))
  assert.deepEqual(await setMaking(tab, "1649"), [])

  dossier.sources[0].facts = [{ made: "1949" }]
  const zed = dossier.clip("Zed", "purchase")
  dossier.source("Deed", { dated: [zed, "began", "2000"] })
  dossier.source("Letter", { dated: [zed, "began", "2010"] })
  const shown = await timed(tab, "With a second mistake", () => tab.stock([dossier]))
  const isZeds = named => named.join() === "Deed,Letter"
  assert(shown.some(isZeds))
  assertBlamesSignature(shown.filter(named => !isZeds(named)))

  // These contradictions need every source.
  const stray = chain("1650")
  stray.source("Label", { dated: [stray.clip("Zed", "gift"), "seen", "1710"] })
  for (const [step, mistaken] of [["Along a chain", chain("2650")], ["Inside a chain", stray]]) {
    const titles = mistaken.sources.map(source => source.title)
    assert.deepEqual(await timed(tab, step, () => tab.stock([mistaken])), [titles])
  }
})
