#!/usr/bin/env node
// Clicks Undo in a tab that's really busy, while another tab saves. Run `stet build` first.
import assert from "node:assert/strict"
import { setTimeout as sleep } from "node:timers/promises"
import { Dossier, withBrowser } from "../test/support/chromium.mjs"

// Its provenance takes about half a minute to draft.
function slowChain() {
  const dossier = new Dossier("Slow", "Vermeer")
  for (let number = 1; number <= 84; number++) dossier.clip(`Owner ${number}`, "purchase")
  for (let id = 1; id < 84; id++) dossier.source(`Deed ${id}`, { linked: [id, "passed_to", id + 1] })
  dossier.source("Inventory", { dated: [1, "began", "1650"] })
  dossier.source("Sale", { dated: [84, "seen", "2000"] })
  return dossier
}

async function choose(tab, item) {
  await tab.click("Paintings")
  await tab.click(item)
}

// Returns once the busy tab is free again.
async function undoWhile(busy, work) {
  await choose(busy, "Edit this painting…")
  await busy.type("Artist", "Van Meegeren")
  await busy.click("Save")
  const undo = await busy.find("Undo")
  const drafting = busy.clickAt(await busy.find("Provenance"))
  await sleep(2000)
  let isFree = false
  const undoing = busy.clickAt(undo).then(() => isFree = true)
  await work()
  assert(!isFree, "the tab has to be busy for this to show anything")
  await Promise.all([drafting, undoing])
  await busy.settle()
  await busy.click("Evidence")
}

async function addBill(tab) {
  await tab.click("Add evidence")
  await tab.type("Source", "Bill of sale")
  await tab.click("Remove fact 1")
  await tab.click("Save")
}

async function beforeAndAfterReloading(tabs, check) {
  for (const tab of tabs) await check(tab)
  for (const tab of tabs) await tab.load()
  for (const tab of tabs) await check(tab)
}

async function twoTabs(openTab) {
  const busy = await openTab()
  await busy.stock([slowChain(), new Dossier("Other")])
  return [busy, await openTab()]
}

await withBrowser(async openTab => {
  const [busy, other] = await twoTabs(openTab)
  await choose(other, "Other")
  await undoWhile(busy, async () => {
    await addBill(other)
    await choose(other, "New painting…")
    await other.type("Title", "Third")
    await other.click("Save")
  })
  await beforeAndAfterReloading([busy, other], async tab => {
    await choose(tab, "Slow")
    assert.equal((await tab.texts("hgroup p"))[1], "Vermeer")
    await choose(tab, "Other")
    assert.deepEqual(await tab.texts(".source cite"), ["Bill of sale"])
    await choose(tab, "Third")
    assert.deepEqual(await tab.texts(".masthead .alert"), [])
  })
  console.log("Work on other paintings was kept.")
})

await withBrowser(async openTab => {
  const [busy, other] = await twoTabs(openTab)
  await undoWhile(busy, () => addBill(other))
  await beforeAndAfterReloading([busy, other], async tab => {
    assert.equal((await tab.texts(".source cite"))[0], "Bill of sale")
    assert.match((await tab.texts(".masthead .alert")).join(), /A change to “Slow” was refused/)
  })
  console.log("Work on the same painting was kept.")
})
