#!/usr/bin/env node
// Types in a field of the built page, and then clicks Print without pressing Enter. It's a script
// since a page test can't see that the page printed, or what was on it.
import assert from 'node:assert/strict'
import { spawn } from 'node:child_process'
import { once } from 'node:events'
import fs from 'node:fs'
import http from 'node:http'
import os from 'node:os'
import path from 'node:path'
import { setTimeout as sleep } from 'node:timers/promises'

const types = { '.html': 'text/html', '.js': 'text/javascript', '.css': 'text/css' }
const server = http.createServer((request, response) => {
  const file = path.join(process.env.SITE, request.url === '/' ? 'index.html' : request.url)
  fs.readFile(file, (error, bytes) => {
    response.writeHead(error ? 404 : 200, { 'content-type': types[path.extname(file)] ?? '' })
    response.end(bytes)
  })
})
await once(server.listen(0, '127.0.0.1'), 'listening')
const origin = `http://127.0.0.1:${server.address().port}`

// Chromium takes its orders on file descriptor 3, answers on 4, and quits if they're closed. It can't
// start its sandbox as root, and it only ever opens this page.
const profile = fs.mkdtempSync(path.join(os.tmpdir(), 'print-'))
const sandbox = process.getuid() === 0 ? ['--no-sandbox'] : []
const chromium = spawn(
  process.env.CHROME_PATH ?? 'chromium',
  ['--headless', ...sandbox, '--remote-debugging-pipe', `--user-data-dir=${profile}`],
  { stdio: ['ignore', 'ignore', 'ignore', 'pipe', 'pipe'] },
)
const waiting = []
let unread = '', sessionId
chromium.stdio[4].setEncoding('utf8').on('data', text => {
  const messages = (unread + text).split('\0')
  unread = messages.pop()
  for (const { id, result } of messages.map(it => JSON.parse(it))) waiting[id - 1]?.(result)
})
const send = (method, params = {}) => new Promise(resolve => {
  chromium.stdio[3].write(JSON.stringify({ id: waiting.push(resolve), method, params, sessionId }) + '\0')
})
const run = async expression =>
  (await send('Runtime.evaluate', { expression, awaitPromise: true, returnByValue: true }))?.result.value
const drawn = () => run('new Promise(done => requestAnimationFrame(() => requestAnimationFrame(done)))')

async function becomesTrue(expression) {
  for (let tries = 0; tries < 400 && !(await run(expression)); tries++) await sleep(50)
}

// The first line of each list that's printed, in the example.
async function printedAfterTyping(field, entry, [width, height]) {
  await run('window.isOld = true')
  await send('Storage.clearDataForOrigin', { origin, storageTypes: 'all' })
  await send('Emulation.setDeviceMetricsOverride', { width, height, deviceScaleFactor: 1, mobile: false })
  await send('Page.navigate', { url: origin })
  await becomesTrue(`!window.isOld && !!document.querySelector('.print')`)
  await run(`
    printed = []
    print = () => printed.push(document.querySelector('.basis').textContent)
    field = document.querySelector('[aria-label="${field}"]')
    field.focus()
    field.select()`)
  await send('Input.insertText', { text: entry })
  await run(`document.querySelector('.print').scrollIntoView({ block: 'center', behavior: 'instant' })`)
  await drawn()

  const box = await run(`document.querySelector('.print').getBoundingClientRect().toJSON()`)
  const click = { x: box.x + box.width / 2, y: box.y + box.height / 2, button: 'left', clickCount: 1 }
  for (const type of ['mousePressed', 'mouseReleased']) {
    await send('Input.dispatchMouseEvent', { type, ...click })
    await drawn()
  }

  await becomesTrue('printed.length > 0')
  return run('printed')
}

const basis = ({ hours = 24, litres = 35, charge = 21.6 }) =>
  `For ${hours} h from 19:00, with ${litres} L of fuel and ${charge} kWh in the battery.`

// These make the list longer, shorter and nearly empty. One that's refused changes nothing.
const entries = [
  ['Fuel in the tank', '30', { litres: 30 }],
  ['Fuel in the tank', '60', { litres: 60 }],
  ['Fuel in the tank', '0', { litres: 0 }],
  ['Fuel in the tank', 'lots', {}],
  ['Outage lasts', '2', { hours: 2 }],
  ['Outage lasts', '72', { hours: 72 }],
  ['Battery charge', '5', { charge: 1.2 }],
  ['Battery charge', '100', { charge: 24 }],
]

try {
  const { targetId } = await send('Target.createTarget', { url: 'about:blank' })
  sessionId = (await send('Target.attachToTarget', { targetId, flatten: true })).sessionId
  for (const window of [[1400, 900], [700, 900], [1400, 1600]]) {
    for (const [field, entry, entered] of entries) {
      const printed = await printedAfterTyping(field, entry, window)
      assert.deepEqual(printed, [basis(entered)], `${field}: ${entry}, in ${window}: ${printed}`)
    }
  }
} finally {
  sessionId = undefined
  send('Browser.close')
  await once(chromium, 'exit')
  server.close()
  fs.rmSync(profile, { recursive: true, force: true, maxRetries: 5 })
}
