#!/usr/bin/env node
// Labels have a contrast of at least 4.5 to 1, in light and dark, with the pointer on them or not.
import { expect, test } from "./support/chromium.mjs"

function fillStorage() {
  for (let size = 1 << 22, count = 0; size > 0; count++) {
    try { localStorage.setItem(count, "x".repeat(size)) } catch { size >>= 1 }
  }
}

// Runs in the page, and lists the labels that are too faint.
function faintLabels(selector) {
  for (const it of document.getAnimations()) if (it instanceof CSSTransition) it.finish()
  const pen = new OffscreenCanvas(1, 1).getContext("2d", { willReadFrequently: true })
  const paint = color => {
    pen.fillStyle = color
    pen.fillRect(0, 0, 1, 1)
  }

  const paintBehind = element => {
    if (element.parentElement) paintBehind(element.parentElement)
    paint(getComputedStyle(element).backgroundColor)
  }

  const luminance = () => {
    const [red, green, blue] = [...pen.getImageData(0, 0, 1, 1).data].map(it => it / 255)
      .map(it => it <= 0.04045 ? it / 12.92 : ((it + 0.055) / 1.055) ** 2.4)
    return 0.2126 * red + 0.7152 * green + 0.0722 * blue + 0.05
  }

  const labels = [...document.querySelectorAll(`${selector}, ${selector} *`)]
    .filter(it => [...it.childNodes].some(node => node instanceof Text && node.data.trim()))
  if (labels.length === 0) return "there are no labels"
  return labels.flatMap(label => {
    paintBehind(label)
    const behind = luminance()
    paint(getComputedStyle(label).color)
    const ratio = Math.max(behind / luminance(), luminance() / behind)
    return ratio < 4.5 ? [`${label.textContent} has ${ratio.toFixed(1)}`] : []
  }).join(", ")
}

async function expectLegible(tab, selector) {
  await tab.send("DOM.enable")
  await tab.send("CSS.enable")
  const { root } = await tab.send("DOM.getDocument")
  const { nodeIds } = await tab.send("DOM.querySelectorAll", { nodeId: root.nodeId, selector })
  for (const value of ["light", "dark"]) {
    await tab.send("Emulation.setEmulatedMedia", { features: [{ name: "prefers-color-scheme", value }] })
    for (const forcedPseudoClasses of [["hover"], []]) {
      for (const nodeId of nodeIds) await tab.send("CSS.forcePseudoState", { nodeId, forcedPseudoClasses })
      await expect(() => tab.run(faintLabels, selector), "")
    }
  }
}

// A tile's word has colors of its own, and a button that's disabled is meant to be faint.
const buttons = "button:enabled:not(.tile)"

await test("every button can be read, with Dismiss when storage is full", async browser => {
  const tab = await browser.open()
  await tab.run(fillStorage)
  await tab.finishDoorstep()
  await expect(() => tab.texts("#notices button"), "Dismiss")
  await expectLegible(tab, buttons)
  for (const dialog of ["Floors", "Album", "How to play"]) {
    await tab.click("button", dialog)
    await expectLegible(tab, buttons)
    await tab.click("dialog [aria-label=Close]")
  }

  await tab.enter("courtyard")
  await tab.click("button", "Hint")
  await expectLegible(tab, buttons)
})
