#!/usr/bin/env node
// The room keeps its place and size in any font, and in a window that has scrollbars.
import assert from 'node:assert/strict'
import { withChromium } from './support/chromium.mjs'

const fonts = ['15px sans-serif', '15px "Liberation Sans"', '15px monospace', '20px serif']
const windows = [[1280, 720], [1366, 700], [1024, 768], [844, 390], [600, 1000]]

// Where the room is after each step, with the page scrolled as far down as it went at first.
async function placesOfTheRoom(font) {
  const places = new Set()
  const look = () => places.add(JSON.stringify(room.getBoundingClientRect()))
  document.querySelector('.house').style.font = font
  scrollTo(0, 9999)
  look()
  for (const name of ['Hint', 'Select the minus balloon', 'Pin', 'Hint', 'Hint', 'Shove']) {
    await press(name)
    look()
  }

  await until(() => button('All rooms'))
  look()
  fillStorage()
  await press('Mute')
  await until(() => button('Dismiss'))
  look()
  return [...places]
}

await withChromium([], async browser => {
  for (const font of fonts) {
    await Promise.all(windows.map(async ([width, height]) => {
      const tab = await browser.open('loft', width, height)
      const places = await tab.run(placesOfTheRoom, font)
      assert.deepEqual(places.slice(1), [], `it moved at ${width} by ${height}, in ${font}`)
      await tab.close()
    }))
  }
})
