#!/usr/bin/env node
// After the browser's graphics restart, what was painted comes back by itself.
import assert from 'node:assert/strict'
import { withChromium } from './support/chromium.mjs'

// These give accelerated canvases on a machine that has no GPU.
const flags = [
  '--use-gl=angle', '--use-angle=swiftshader', '--enable-unsafe-swiftshader',
  '--ignore-gpu-blocklist', '--enable-gpu-rasterization',
]

// A small picture of each canvas. They're copied, since a browser takes one that's read off the GPU.
function picturesOf(selector) {
  return [...document.querySelectorAll(selector)].map(canvas => {
    const pen = new OffscreenCanvas(64, 40).getContext('2d', { willReadFrequently: true })
    pen.drawImage(canvas, 0, 0, 64, 40)
    return [...pen.getImageData(0, 0, 64, 40).data]
  })
}

// This goes by frames and not by the clock, since a browser that's still recovering shows none.
async function twoFrames() {
  await new Promise(requestAnimationFrame)
  await new Promise(requestAnimationFrame)
}

async function restartGraphics(browser, tab) {
  await tab.run(() => {
    window.lost = new Set()
    document.addEventListener('contextlost', event => lost.add(event.target), true)
    document.addEventListener('contextrestored', event => lost.delete(event.target), true)
    window.isRestored = false
    room.addEventListener('contextrestored', () => isRestored = true)
  })

  await browser.send('Browser.crashGpuProcess')
  await tab.run(() => until(() => isRestored && lost.size === 0))
}

async function expectToComeBack(browser, tab, selector, count) {
  await tab.run(twoFrames)
  const words = await tab.run(() => document.body.innerText)
  const before = await tab.run(picturesOf, selector)
  assert.equal(before.filter(picture => picture.some(value => value > 0)).length, count)
  await restartGraphics(browser, tab)
  await tab.run(twoFrames)
  const after = await tab.run(picturesOf, selector)
  const changed = [...before.keys()].filter(i => `${after[i]}` !== `${before[i]}`)
  assert.deepEqual(changed, [], 'these canvases have not come back')
  assert.equal(await tab.run(() => document.body.innerText), words)
}

await withChromium(flags, async browser => {
  const tab = await browser.open('laundry', 1280, 800)
  for (const name of ['Hint', 'Hint', 'Shove']) await tab.run(name => press(name), name)
  await tab.run(() => until(() => button('Next room')))
  await expectToComeBack(browser, tab, '.stage canvas', 2)

  // Replay still winds the slide back, to where the slipper had its seven units.
  await tab.run(async () => {
    const replay = document.querySelector('.replay input')
    replay.value = 90
    replay.dispatchEvent(new Event('input', { bubbles: true }))
    await until(() => charge.textContent === '−7')
  })
})

// Every canvas that a screen has, and not just after the first restart.
for (const [buttons, count] of [[['Hint', 'Rooms'], 2 + 3 + 18], [['Playroom'], 2 + 13]]) {
  await withChromium(flags, async browser => {
    const tab = await browser.open('dairy', 1280, 800)
    for (const name of buttons) await tab.run(name => press(name), name)
    await expectToComeBack(browser, tab, 'canvas', count)
    await expectToComeBack(browser, tab, 'canvas', count)
  })
}
