// Opens the built site in Chromium, for what a page test can't emulate.
import { spawn } from 'node:child_process'
import { mkdtempSync, readFile, rmSync } from 'node:fs'
import { createServer } from 'node:http'
import { tmpdir } from 'node:os'
import { extname, join } from 'node:path'

const types = { '.html': 'text/html', '.js': 'text/javascript', '.svg': 'image/svg+xml' }

function serve(request, response) {
  const file = join(process.env.SITE, request.url === '/' ? 'index.html' : request.url)
  readFile(file, (error, body) => {
    response.writeHead(error ? 404 : 200, { 'content-type': types[extname(file)] ?? 'text/plain' })
    response.end(body)
  })
}

// Gives `steps` the site's address, and a function that sends a DevTools command to a new tab.
export async function withChromium(steps) {
  const server = createServer(serve)
  await new Promise(listening => server.listen(0, '127.0.0.1', listening))
  const profile = mkdtempSync(join(tmpdir(), 'bathhouse-'))

  // Its sandbox won't start in most containers, and it only ever loads this site.
  const browser = spawn(
    process.env.CHROME_PATH ?? 'chromium',
    ['--headless', '--no-sandbox', '--remote-debugging-pipe', `--user-data-dir=${profile}`],
    { stdio: ['ignore', 'ignore', 'ignore', 'pipe', 'pipe'] },
  )
  const closed = new Promise(done => browser.on('close', done))

  const waiting = []
  let unread = ''
  browser.stdio[4].setEncoding('utf8').on('data', text => {
    const messages = (unread + text).split('\0')
    unread = messages.pop()
    for (const reply of messages.map(it => JSON.parse(it))) waiting[reply.id]?.(reply)
  })

  const send = (method, params, sessionId) => new Promise((resolve, reject) => {
    const id = waiting.length
    waiting.push(({ result, error }) => error ? reject(Error(error.message)) : resolve(result))
    browser.stdio[3].write(JSON.stringify({ id, method, params, sessionId }) + '\0')
  })

  try {
    const { targetId } = await send('Target.createTarget', { url: 'about:blank' })
    const { sessionId } = await send('Target.attachToTarget', { targetId, flatten: true })
    const address = `http://127.0.0.1:${server.address().port}/`
    await steps({ address, send: (method, params) => send(method, params, sessionId) })
  } finally {
    send('Browser.close')
    await closed
    server.close()
    rmSync(profile, { recursive: true, maxRetries: 5 })
  }
}
