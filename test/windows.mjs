#!/usr/bin/env node
// The switch costs gold in just the rooms that were on screen when it was turned on.
import { expect, test } from "./support/chromium.mjs"

const titles = { doorstep: "The Doorstep", pantry: "The Pantry", porch: "The Porch", kitchen: "The Kitchen" }

function expectInReach(tab, room, medal) {
  return expect(() => tab.standing(), `${titles[room]} | ${medal} in reach 0 hints`)
}

async function openIn(browser, room, options) {
  const tab = await browser.open(options)
  await tab.enter(room)
  return tab
}

await test("three windows all keep the help of one click", async browser => {
  const rooms = ["doorstep", "pantry", "porch"]
  const windows = [await browser.open()]
  await windows[0].flipOffer()
  for (const room of rooms.slice(1)) windows.push(await openIn(browser, room))
  await windows[0].flipOffer()
  for (const [at, room] of rooms.entries()) await expectInReach(windows[at], room, "Silver")
  await windows[0].flipOffer()
  for (const window of windows) await window.send("Page.close")

  const tab = await browser.open()
  for (const room of [...rooms, "kitchen"]) {
    await tab.enter(room)
    await expectInReach(tab, room, room === "kitchen" ? "Gold" : "Silver")
  }
})
