#!/usr/bin/env node
// What's five seconds old survives a kill.
import { setTimeout as sleep } from "node:timers/promises"
import { expect, test } from "./support/chromium.mjs"

// Chromium writes the first save to its disk within a few seconds, and the rest a minute later.
async function openUnaided(browser) {
  const tab = await browser.open()
  await tab.flipOffer()
  await sleep(10_000)
  return tab
}

async function killAndOpen(browser) {
  await sleep(5000)
  await browser.kill()
  return browser.open()
}

await Promise.all([
  test("a finish survives", async browser => {
    await (await openUnaided(browser)).finishDoorstep()
    const tab = await killAndOpen(browser)
    await expect(async () => (await tab.texts(".tile .word")).replaceAll(" |", ""),
      "BACK BUCK DUCK BASK BUSK DUSK BASS BASK BUSK")
    await tab.click("button", "Album")
    await expect(() => tab.texts(".page-card:not(.blank) :is(.open b, small, .award)"),
      "The Doorstep | BASS to DUCK | Gold, 0 hints | 7 different words")
  }),

  test("a hint survives", async browser => {
    await (await openUnaided(browser)).click("button", "Hint")
    const tab = await killAndOpen(browser)
    await expect(() => tab.standing(), "The Doorstep | Bronze in reach 1 hint")
  }),
])
