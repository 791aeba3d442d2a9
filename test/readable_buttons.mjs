#!/usr/bin/env node
// A button's words stand out from its color, and keep off its edges.
import assert from 'node:assert/strict'
import { withChromium } from './support/chromium.mjs'

// The contrast, as WCAG measures it, and the least space to one side of the words.
function measure(name) {
  const target = button(name)
  const pen = new OffscreenCanvas(1, 1).getContext('2d', { willReadFrequently: true })
  const lightAfter = color => {
    pen.fillStyle = color
    pen.fillRect(0, 0, 1, 1)
    const [red, green, blue] = [...pen.getImageData(0, 0, 1, 1).data]
      .map(it => it <= 10 ? it / 255 / 12.92 : ((it / 255 + 0.055) / 1.055) ** 2.4)
    return 0.2126 * red + 0.7152 * green + 0.0722 * blue + 0.05
  }

  const lightBehind = element => {
    if (element.parentElement) lightBehind(element.parentElement)
    return lightAfter(getComputedStyle(element).backgroundColor)
  }

  const lights = [lightBehind(target), lightAfter(getComputedStyle(target).color)]
  const range = document.createRange()
  range.selectNodeContents(target)
  const [words, box] = [range.getBoundingClientRect(), target.getBoundingClientRect()]
  return {
    contrast: Math.max(...lights) / Math.min(...lights),
    space: Math.min(words.left - box.left, box.right - words.right),
  }
}

// Every button that has words, on a light device and a dark one.
await withChromium([], async browser => {
  for (const value of ['light', 'dark']) {
    const tab = await browser.open('porch', 1280, 800)
    await tab.command('Emulation.setEmulatedMedia', {
      features: [{ name: 'prefers-color-scheme', value }],
    })

    const names = await tab.run(async () => {
      fillStorage()
      for (const name of ['Hint', 'Hint', 'Hint', 'Shove']) await press(name)
      await until(() => button('Next room'))
      await until(() => document.body.innerText.includes("couldn't be saved on this device."))
      return [...document.querySelectorAll('button')]
        .filter(it => it.innerText.trim() !== '')
        .map(it => it.ariaLabel ?? it.textContent)
    })

    assert(names.includes('Dismiss'))
    for (const name of names) {
      const { contrast, space } = await tab.run(measure, name)
      assert(contrast >= 4.5 && space >= 4, `${name}: contrast ${contrast}, space ${space}`)
    }
  }
})
