#!/usr/bin/env node
// With forced colors, light and dark, each button can be read, and shows whether it's on. This goes
// by the pixels on the screen.
import assert from 'node:assert/strict'
import { setTimeout as sleep } from 'node:timers/promises'
import { withChromium } from './support/chromium.mjs'

// These are WCAG's least contrasts.
const forText = 4.5
const forStates = 3

function contrast(one, other) {
  return (Math.max(one, other) + 0.05) / (Math.min(one, other) + 0.05)
}

// This runs in the page. For each of a button's words and icons, it gives the luminance of the
// commonest color, which is the ground, and of the darkest and the lightest.
async function measureButtons(png) {
  const bytes = Uint8Array.from(atob(png), it => it.charCodeAt(0))
  const picture = await createImageBitmap(new Blob([bytes]))
  const canvas = new OffscreenCanvas(picture.width, picture.height).getContext('2d')
  canvas.drawImage(picture, 0, 0)
  const linear = it => it <= 10 ? it / 3294 : ((it / 255 + 0.055) / 1.055) ** 2.4

  function measure({ x, y, width, height }) {
    const { data } = canvas.getImageData(...[x, y, width, height].map(it => it * devicePixelRatio))
    const counts = new Map()
    for (let i = 0; i < data.length; i += 4) {
      const [red, green, blue] = [...data.slice(i, i + 3)].map(linear)
      const luminance = 0.2126 * red + 0.7152 * green + 0.0722 * blue
      counts.set(luminance, (counts.get(luminance) ?? 0) + 1)
    }

    const found = [...counts.keys()].sort((a, b) => counts.get(b) - counts.get(a))
    return { ground: found[0], darkest: Math.min(...found), lightest: Math.max(...found) }
  }

  function marks(node) {
    if (node instanceof SVGElement) return node.matches('.ducks') ? [] : [node.getBoundingClientRect()]
    if (!(node instanceof Text)) return [...node.childNodes].flatMap(marks)
    const range = new Range()
    range.selectNode(node)
    return node.data.trim() ? [...range.getClientRects()] : []
  }

  const buttons = (document.querySelector('dialog') ?? document).querySelectorAll('button')
  return [...buttons].map(it => ({ name: it.ariaLabel ?? it.textContent, marks: marks(it).map(measure) }))
}

// This runs in the page too. Its frames' clock moves by `window.pace` times the real one.
function paceTheFrames() {
  const request = requestAnimationFrame
  let shown = 0, last = 0
  window.pace = 0
  window.requestAnimationFrame = draw => request(now => {
    shown += (now - last) * window.pace
    last = now
    draw(shown)
  })
}

async function check(scheme, { address, send }) {
  async function run(code, argument) {
    const expression = `(${code})(${JSON.stringify(argument)})`
    const reply = await send('Runtime.evaluate', { expression, awaitPromise: true, returnByValue: true })
    assert.equal(reply.exceptionDetails?.exception.description, undefined)
    return reply.result.value
  }

  async function waitFor(selector) {
    const deadline = Date.now() + 120_000
    while (!await run(it => document.querySelector(it) !== null, selector)) {
      assert(Date.now() < deadline, `there's no ${selector}`)
      await sleep(50)
    }
  }

  const click = name => run(name => {
    const buttons = [...document.querySelectorAll('button')]
    buttons.find(it => (it.ariaLabel ?? it.textContent).startsWith(name)).click()
  }, name)

  // Checks that each button can be read, and gives their grounds by name.
  async function readButtons(screen) {
    await run(async () => {
      await new Promise(requestAnimationFrame)
      const brief = document.getAnimations().filter(it => it.effect.getTiming().iterations < Infinity)
      await Promise.allSettled(brief.map(it => it.finished))
    })

    const picture = await send('Page.captureScreenshot', { optimizeForSpeed: true })
    const buttons = await run(measureButtons, picture.data)
    for (const { name, marks } of buttons) {
      for (const { ground, darkest, lightest } of marks) {
        const found = Math.max(contrast(ground, darkest), contrast(ground, lightest))
        assert(found >= forText, `${scheme}, ${screen}: "${name}" has a contrast of ${found.toFixed(1)}`)
      }
    }

    return new Map(buttons.map(it => [it.name.split(',')[0], it.marks[0].ground]))
  }

  async function readWithAndWithoutHover(screen) {
    const { root } = await send('DOM.getDocument')
    const { nodeIds } = await send('DOM.querySelectorAll', { nodeId: root.nodeId, selector: 'button' })
    for (const forcedPseudoClasses of [['hover'], []]) {
      for (const nodeId of nodeIds) await send('CSS.forcePseudoState', { nodeId, forcedPseudoClasses })
      await readButtons([screen, ...forcedPseudoClasses].join(', '))
    }
  }

  const space = type => send('Input.dispatchKeyEvent', { type, key: ' ' })

  async function hurryTo(selector) {
    await run(() => { window.pace = 100 })
    await waitFor(selector)
    await run(() => { window.pace = 0 })
  }

  function expectUnlike(one, other, what) {
    assert(contrast(one, other) >= forStates, `${scheme}: ${what} look alike`)
  }

  await send('Emulation.setDeviceMetricsOverride', { width: 1280, height: 1100, deviceScaleFactor: 2, mobile: false })
  await send('Emulation.setEmulatedMedia', {
    features: [{ name: 'forced-colors', value: 'active' }, { name: 'prefers-color-scheme', value: scheme }],
  })
  for (const domain of ['Page', 'DOM', 'CSS']) await send(`${domain}.enable`)
  await send('Page.addScriptToEvaluateOnNewDocument', { source: `(${paceTheFrames})()` })
  await send('Page.navigate', { url: address })
  await waitFor('.big')
  await readWithAndWithoutHover('the first screen')

  await click('Sunday')
  const on = await readButtons('Sunday')
  assert.equal(on.size, 15)
  for (const day of ['Monday', 'Tuesday', 'Wednesday', 'Thursday', 'Friday', 'Saturday']) {
    expectUnlike(on.get('Sunday'), on.get(day), `Sunday and ${day}`)
  }

  await readWithAndWithoutHover('Sunday')
  for (const name of ['Chalk marks', 'Sound']) {
    await click(name)
    expectUnlike(on.get(name), (await readButtons(`${name} off`)).get(name), `${name} on and off`)
  }

  // It takes two pages to give the book its arrows.
  for (const day of ['Monday', 'Play Monday again']) {
    await click(day)
    await space('keyDown')
    await readWithAndWithoutHover('pouring')
    await space('keyUp')
    await hurryTo('.book')
    await readWithAndWithoutHover('the book')
  }

  for (const name of ['Watch this day', 'Forward a beat', 'How to play', 'Got it', 'Take over from here']) {
    await click(name)
    await readWithAndWithoutHover(`after "${name}"`)
  }

  await hurryTo('.is-loose')
  await readWithAndWithoutHover('the loose page')
  await click('Close')
  await readWithAndWithoutHover('after practice')
}

// Both have to have shut their browsers before either's failure ends the script.
const runs = ['light', 'dark'].map(scheme => withChromium(tab => check(scheme, tab)))
await Promise.allSettled(runs)
await Promise.all(runs)
