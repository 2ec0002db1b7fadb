#!/usr/bin/env node
// What's five seconds old survives a kill.
import { setTimeout as sleep } from "node:timers/promises"
import { expect, test } from "./support/chromium.mjs"

// Chromium writes the first save to its disk within a few seconds, and the rest a minute later.
async function openUnaided(browser) {
  const tab = await browser.open()
  await tab.flipOffer()
  await sleep(10_000)
  return tab
}

async function killAndOpen(browser, options) {
  await sleep(5000)
  await browser.kill()
  return browser.open(options)
}

// Keeps the page from its stored files until `release` is called, as a slow disk would.
function holdFiles() {
  const released = new Promise(resolve => { window.release = resolve })
  const open = IDBFactory.prototype.open
  IDBFactory.prototype.open = function (...values) {
    const request = open.apply(this, values)
    request.addEventListener("success", event => {
      event.stopImmediatePropagation()
      released.then(() => request.dispatchEvent(new Event("success")))
    }, { once: true })
    return request
  }
}

await Promise.all([
  test("a finish survives", async browser => {
    await (await openUnaided(browser)).finishDoorstep()
    const tab = await killAndOpen(browser)
    await expect(async () => (await tab.texts(".tile .word")).replaceAll(" |", ""),
      "BACK BUCK DUCK BASK BUSK DUSK BASS BASK BUSK")
    await tab.click("button", "Album")
    await expect(() => tab.texts(".page-card:not(.blank) :is(.open b, small, .award)"),
      "The Doorstep | BASS to DUCK | Gold, 0 hints | 7 different words")
  }),

  test("a hint survives", async browser => {
    await (await openUnaided(browser)).click("button", "Hint")
    const tab = await killAndOpen(browser)
    await expect(() => tab.standing(), "The Doorstep | Bronze in reach 1 hint")
  }),

  test("what's played after one kill survives another", async browser => {
    await (await openUnaided(browser)).lay(0, 0, "BACK")
    const second = await killAndOpen(browser)
    await expect(() => second.texts("#tile-0-0 .word"), "BACK")
    await second.lay(0, 1, "BUCK")
    await second.click("button", "Hint")
    const third = await killAndOpen(browser)
    await expect(() => third.texts(".tile:not(.fixed) .word"), "BACK | BUCK")
    await expect(() => third.standing(), "The Doorstep | Bronze in reach 1 hint")
  }),

  test("playing before the backup is read loses no older work, and no help", async browser => {
    const first = await openUnaided(browser)
    await first.finishDoorstep()
    await first.click("button", "Start over")
    await first.enter("pantry")
    await first.lay(1, 1, "YARD")
    const tab = await killAndOpen(browser, { prepare: holdFiles })
    await tab.click("button", "Hint")
    await tab.finishDoorstep()
    await tab.enter("pantry")
    await tab.click("button", "Hint")
    await tab.run(() => release())
    await expect(() => tab.texts("#tile-1-1 .word"), "YARD")
    await expect(() => tab.standing(), "The Pantry | Bronze in reach 1 hint")
    await tab.click("button", "Album")
    await expect(() => tab.texts(".page-card .award"), "Gold, 0 hints")
  }),
])
