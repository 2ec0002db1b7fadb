#!/usr/bin/env node
// The switch costs gold in just the rooms that were on screen when it was turned on.
import { setTimeout as sleep } from "node:timers/promises"
import { expect, test } from "./support/chromium.mjs"

const titles = { doorstep: "The Doorstep", pantry: "The Pantry", porch: "The Porch", kitchen: "The Kitchen" }

function expectInReach(tab, room, medal) {
  return expect(() => tab.standing(), `${titles[room]} | ${medal} in reach 0 hints`)
}

async function openIn(browser, room) {
  const tab = await browser.open()
  await tab.enter(room)
  return tab
}

await test("three windows all keep the help of one click", async browser => {
  const rooms = ["doorstep", "pantry", "porch"]
  const windows = [await browser.open()]
  await windows[0].flipOffer()
  for (const room of rooms.slice(1)) windows.push(await openIn(browser, room))
  await windows[0].flipOffer()
  for (const [at, room] of rooms.entries()) await expectInReach(windows[at], room, "Silver")
  await windows[0].flipOffer()
  for (const window of windows) await window.send("Page.close")

  const tab = await browser.open()
  for (const room of [...rooms, "kitchen"]) {
    await tab.enter(room)
    await expectInReach(tab, room, room === "kitchen" ? "Gold" : "Silver")
  }
})

// Each takes the page off the screen, and returns a way to bring it back.
const absences = {
  async "Back"(tab) {
    await tab.visit("/elsewhere")
    return () => tab.run(() => history.back())
  },

  async "a freeze"(tab, browser) {
    await tab.send("Page.bringToFront")
    await browser.send("Target.createTarget", { url: "about:blank" })
    await tab.send("Page.setWebLifecycleState", { state: "frozen" })
    return () => tab.send("Page.bringToFront")
  },
}

for (const [absence, leave] of Object.entries(absences)) {
  await test(`coming back after ${absence} is free`, async browser => {
    const first = await browser.open()
    await first.flipOffer()
    await first.lay(0, 0, "BACK")

    // A page that's still writing to its storage isn't kept for Back.
    await sleep(1000)
    const comeBack = await leave(first, browser)
    const second = await openIn(browser, "pantry")
    await second.flipOffer()
    await comeBack()
    await expect(() => first.run(() => `${document.querySelector("[role=switch]").checked}`), "true")
    await first.flipOffer()
    await first.finishDoorstep()
    await expect(() => first.standing(), "The Doorstep | Gold, 0 hints | The album kept this finish.")
    await expectInReach(second, "pantry", "Silver")
  })
}
