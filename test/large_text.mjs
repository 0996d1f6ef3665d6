#!/usr/bin/env node
// With the browser's text enlarged, every button fits the window's width and can be pressed. A page
// test can't set the browser's font size, so this drives Chromium itself, on the built site.
import { spawn } from "node:child_process"
import { once } from "node:events"
import fs from "node:fs"
import http from "node:http"
import os from "node:os"
import path from "node:path"

// The windows are on either side of each size at which the layout changes. A touch screen has the
// larger buttons, and a mouse has scroll bars that take room.
const windows = [
  [390, 800], [390, 380], [499, 256], [500, 256], [500, 499], [544, 512], [640, 900], [750, 384],
  [800, 390], [859, 480], [860, 479], [860, 480], [860, 1100], [999, 512], [1000, 256], [1000, 512],
  [1280, 800],
]
const layouts = windows.flatMap(([width, height]) => [
  { font: 32, width, height, isTouch: true },
  { font: 32, width, height, isTouch: false },
  { font: 24, width, height, isTouch: true },
])

// Each is a wall's saved board, and the buttons to press in turn. The page is checked after each.
const visits = [
  {
    wall: "8",
    saved: { hung: "heron | whale", floor: ["cat | teapot"] },
    presses: ["Cat", "Take apart", "How to play", "With a keyboard"],
  },
  {
    // Its hint is the longest there is, and its move can't be saved, so the notice shows.
    wall: "24",
    saved: { hung: "cat", floor: ["((whale / peaks) | lemons | fox) / (lighthouse | dunes)"] },
    isStorageFull: true,
    presses: ["Hint", "Hint", "Whale", "Do it", "Dismiss", "All walls"],
  },
]

// This runs in the page. It takes the presses, and gives what's wrong before and after each.
async function visit({ presses, isStorageFull }, font) {
  const name = element => element.getAttribute("aria-label") ?? element.textContent.trim()
  const all = selector => [...(document.querySelector("dialog[open]") ?? document).querySelectorAll(selector)]
  const drawn = () => new Promise(done => requestAnimationFrame(() => setTimeout(done)))
  const problems = []
  let startOverLeft = Infinity, holdingRight = 0

  // Scrolling may bring it into sight, but not if it's clipped or something is drawn over it.
  const canBePressed = button => ["nearest", "center", "start", "end"].some(block => {
    button.scrollIntoView({ block, behavior: "instant" })
    const box = button.getBoundingClientRect()
    return button.contains(document.elementFromPoint(box.x + box.width / 2, box.y + box.height / 2))
  })

  function check(when) {
    const buttons = all("button, a, summary").filter(button => button.checkVisibility())
    if (buttons.length === 0) problems.push(`${when}, there are no buttons`)

    // The notice lies over the page at any font size, until it's dismissed.
    const dismiss = buttons.find(button => name(button) === "Dismiss")
    for (const button of buttons) {
      const box = button.getBoundingClientRect()
      const fault = box.left < 0 || box.right > document.documentElement.clientWidth ? "is cut off"
        : button.scrollWidth > button.clientWidth + 1 ? "is too narrow for its words"
        : parseFloat(getComputedStyle(button).fontSize) < 0.75 * font ? "hasn't grown with the font"
        : !canBePressed(dismiss ?? button) ? "is out of reach"
        : null
      if (fault) problems.push(`${when}, "${name(button)}" ${fault}`)
    }

    const startOver = buttons.find(button => name(button) === "Start over")
    if (startOver) startOverLeft = Math.min(startOverLeft, startOver.getBoundingClientRect().left)
    for (const button of buttons.filter(it => ["Put down", "Take apart"].includes(name(it)))) {
      holdingRight = Math.max(holdingRight, button.getBoundingClientRect().right)
    }
  }

  while (!document.querySelector("aside")) await drawn()
  if (isStorageFull) Storage.prototype.setItem = () => { throw new DOMException("", "QuotaExceededError") }

  // A finger can't scroll by the stage, so some of the placard has to show.
  if (document.querySelector("aside").getBoundingClientRect().top + 20 > innerHeight) {
    problems.push("none of the placard shows")
  }

  check("at first")
  for (const press of presses) {
    const target = all("button, summary, [role=button]").find(element => name(element) === press)
    target.dispatchEvent(new PointerEvent("click", { bubbles: true }))
    await drawn()
    check(`after "${press}"`)
  }

  // site/src/start_over.tests says why, and checks this at the usual font size.
  if (startOverLeft - holdingRight < 16) problems.push(`"Start over" is too near "Take apart"`)
  return problems
}

async function serve(site) {
  const types = { ".html": "text/html", ".js": "text/javascript", ".css": "text/css", ".svg": "image/svg+xml" }
  const server = http.createServer((request, response) => {
    const file = new URL(request.url, "http://site").pathname.replace(/\/$/, "/index.html")
    fs.readFile(path.join(site, file), (error, body) => {
      response.writeHead(error ? 404 : 200, { "content-type": types[path.extname(file)] ?? "text/plain" })
      response.end(body)
    })
  })
  await once(server.listen(0, "127.0.0.1"), "listening")

  // So the script ends when Chromium does, even if that crashes.
  return server.unref()
}

// Gives a function that sends a command of the DevTools protocol, and waits for its answer.
function connect(chromium) {
  const waiting = new Map()
  let unread = "", count = 0
  chromium.stdio[4].setEncoding("utf8").on("data", text => {
    const messages = (unread + text).split("\0")
    unread = messages.pop()
    for (const message of messages.map(json => JSON.parse(json))) waiting.get(message.id)?.(message)
  })
  return (method, params, sessionId) => new Promise((resolve, reject) => {
    waiting.set(++count, ({ result, error }) => error ? reject(new Error(error.message)) : resolve(result))
    chromium.stdio[3].write(JSON.stringify({ id: count, method, params, sessionId }) + "\0")
  })
}

async function problemsIn({ font, width, height, isTouch }, send, address) {
  const { targetId } = await send("Target.createTarget", { url: "about:blank" })
  const { sessionId } = await send("Target.attachToTarget", { targetId, flatten: true })
  const tab = (method, params) => send(method, params, sessionId)
  await tab("Page.setFontSizes", { fontSizes: { standard: font } })
  await tab("Emulation.setDeviceMetricsOverride", { width, height, deviceScaleFactor: 1, mobile: isTouch })
  await tab("Emulation.setTouchEmulationEnabled", { enabled: isTouch })
  await tab("Emulation.setEmulatedMedia", { features: [{ name: "prefers-reduced-motion", value: "reduce" }] })

  async function run(expression) {
    const answer = await tab("Runtime.evaluate", { expression, awaitPromise: true, returnByValue: true })
    if (answer.exceptionDetails) throw new Error(answer.exceptionDetails.exception.description)
    return answer.result.value
  }

  const problems = []
  for (const { wall, saved, ...steps } of visits) {
    await tab("Page.navigate", { url: `${address}/licenses.txt` })
    await run(`localStorage.clear(); localStorage.walls = ${JSON.stringify(JSON.stringify({ [wall]: saved }))}`)
    await tab("Page.navigate", { url: `${address}/?wall=${wall}` })
    for (const problem of await run(`(${visit})(${JSON.stringify(steps)}, ${font})`)) {
      problems.push(`Font ${font}, ${width} by ${height}${isTouch ? ", touch" : ""}, wall ${wall}: ${problem}`)
    }
  }

  await send("Target.closeTarget", { targetId })
  return problems
}

const server = await serve(process.env.SITE)
const profile = fs.mkdtempSync(path.join(os.tmpdir(), "large-text-"))
const chromium = spawn(
  process.env.CHROME_PATH || process.env.CHROME || "chromium",
  ["--headless", "--no-sandbox", "--remote-debugging-pipe", `--user-data-dir=${profile}`],
  { stdio: ["ignore", "ignore", "ignore", "pipe", "pipe"], timeout: 300_000 },
)
const closed = once(chromium, "close")
const send = connect(chromium)
try {
  for (const layout of layouts) {
    for (const problem of await problemsIn(layout, send, `http://127.0.0.1:${server.address().port}`)) {
      console.error(problem)
      process.exitCode = 1
    }
  }
} finally {
  send("Browser.close")
  await closed
  fs.rmSync(profile, { recursive: true, force: true, maxRetries: 5 })
}
