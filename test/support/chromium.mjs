// Drives the built site in Chromium, for what Stet's own page tests can't do: they have no
// scrollbars, one font, no computed styles and no graphics process to restart.
import { spawn } from 'node:child_process'
import { once } from 'node:events'
import fs from 'node:fs'
import http from 'node:http'
import os from 'node:os'
import path from 'node:path'

const types = { '.html': 'text/html', '.js': 'text/javascript', '.css': 'text/css' }

async function serve(site) {
  const server = http.createServer((request, response) => {
    const name = request.url.split('?')[0].replace(/\/$/, '/index.html')
    fs.readFile(path.join(site, name), (error, bytes) => {
      response.writeHead(error ? 404 : 200, { 'content-type': types[path.extname(name)] ?? '' })
      response.end(bytes)
    })
  })

  await once(server.listen(0, '127.0.0.1'), 'listening')
  return server
}

// Gives a function that sends a DevTools command, and waits for its answer.
function connect(chromium) {
  const waiting = new Map()
  let unread = ''
  chromium.stdio[4].setEncoding('utf8').on('data', text => {
    const messages = (unread + text).split('\0')
    unread = messages.pop()
    for (const message of messages.map(it => JSON.parse(it))) waiting.get(message.id)?.(message)
  })

  return async (method, params = {}, sessionId) => {
    const id = waiting.size + 1
    chromium.stdio[3].write(JSON.stringify({ id, method, params, sessionId }) + '\0')
    const { result, error } = await new Promise(resolve => waiting.set(id, resolve))
    if (error) throw new Error(`${method}: ${error.message}`)
    return result
  }
}

// These are for the functions that a test runs in the page.
function addHelpers(level) {
  localStorage.progress = JSON.stringify({ awards: [], last_level: level })

  // The page draws only after the script that changed it has given way.
  const letThePageDraw = () => new Promise(resolve => setTimeout(resolve, 20))
  window.until = async condition => {
    const deadline = Date.now() + 60_000
    do {
      if (Date.now() > deadline) throw new Error(`this never came true: ${condition}`)
      await letThePageDraw()
    } while (!condition())
  }

  window.button = name => [...document.querySelectorAll('button')]
    .find(it => (it.ariaLabel ?? it.textContent) === name)
  window.press = async name => {
    await until(() => button(name))
    button(name).click()
    await letThePageDraw()
  }

  window.fillStorage = () => {
    Storage.prototype.setItem = () => { throw new DOMException('full', 'QuotaExceededError') }
  }
}

// Opens a room in a tab of its own. `run` calls a function in the page, and gives its result.
async function openTab(send, address, level, width, height) {
  const { browserContextId } = await send('Target.createBrowserContext')
  const { targetId } = await send('Target.createTarget', { url: 'about:blank', browserContextId })
  const { sessionId } = await send('Target.attachToTarget', { targetId, flatten: true })
  const command = (method, params) => send(method, params, sessionId)
  const run = async (code, ...values) => {
    const expression = `(${code})(...${JSON.stringify(values)})`
    const answer =
      await command('Runtime.evaluate', { expression, awaitPromise: true, returnByValue: true })
    if (answer.exceptionDetails) throw new Error(answer.exceptionDetails.exception.description)
    return answer.result.value
  }

  const screen = { width, height, deviceScaleFactor: 1, mobile: false }
  const features = [{ name: 'prefers-reduced-motion', value: 'reduce' }]
  await command('Emulation.setDeviceMetricsOverride', screen)
  await command('Emulation.setEmulatedMedia', { features })
  await command('Page.enable')
  await command('Page.addScriptToEvaluateOnNewDocument', { source: `(${addHelpers})('${level}')` })
  await command('Page.navigate', { url: address })
  await run(() => until(() => button('Shove')))
  return { command, run, close: () => send('Target.disposeBrowserContext', { browserContextId }) }
}

// A test that hangs is ended after five minutes.
export async function withChromium(flags, test) {
  const server = await serve(process.env.SITE)
  const address = `http://127.0.0.1:${server.address().port}/`
  const profile = fs.mkdtempSync(path.join(os.tmpdir(), 'doorknob-'))

  // Chromium won't start its own sandbox as root, which is how tests are often run in a container.
  // Going without is safe enough here, since it opens only this game, from the loopback address.
  const chromium = spawn(
    process.env.CHROME_PATH ?? process.env.CHROME ?? 'chromium',
    ['--headless', '--no-sandbox', '--remote-debugging-pipe', `--user-data-dir=${profile}`, ...flags],
    { stdio: ['ignore', 'ignore', 'ignore', 'pipe', 'pipe'], timeout: 300_000 },
  )

  const send = connect(chromium)
  const ended = once(chromium, 'exit')
  try {
    await Promise.race([
      test({ send, open: (...choices) => openTab(send, address, ...choices) }),
      ended.then(() => { throw new Error('Chromium ended before the test did') }),
    ])
  } finally {
    // Unlike a signal, this lets Chromium finish writing to its profile.
    if (chromium.exitCode === null && !chromium.killed) send('Browser.close')
    server.close()
    await ended
    await fs.promises.rm(profile, { recursive: true, force: true, maxRetries: 10 })
  }
}
