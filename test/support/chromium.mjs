// Opens the built site in Chromium, and drives it over the DevTools pipe.
import { spawn, spawnSync } from "node:child_process"
import { once } from "node:events"
import { mkdtemp, readFile, rm } from "node:fs/promises"
import { createServer } from "node:http"
import { tmpdir } from "node:os"
import { extname, join } from "node:path"
import { setTimeout as sleep } from "node:timers/promises"

const timeLimitMs = 180_000
const types = { ".html": "text/html", ".js": "text/javascript", ".css": "text/css" }

async function serve(folder) {
  const server = createServer(async (request, response) => {
    const path = new URL(request.url, "file:").pathname.replace(/\/$/, "/index.html")
    const body = await readFile(join(folder, path)).catch(() => null)
    response.writeHead(body ? 200 : 404, { "content-type": types[extname(path)] ?? "" }).end(body)
  })
  await once(server.listen(0, "127.0.0.1"), "listening")
  return server
}

// It follows the same settings as Stet's own page tests.
function launch(profile) {
  const { CHROME, CHROME_PATH, STET_NO_BROWSER_SANDBOX } = process.env
  const program = [CHROME, CHROME_PATH, "chromium", "chromium-browser", "google-chrome"]
    .find(name => name && spawnSync(name, ["--version"]).status === 0)
  if (!program) throw new Error("Chromium isn't on PATH, or at CHROME_PATH.")

  const flags = [
    "--headless", "--remote-debugging-pipe", "--mute-audio", "--disable-background-networking",
    `--user-data-dir=${profile}`,
  ]
  if (STET_NO_BROWSER_SANDBOX === "1") flags.push("--no-sandbox")
  const stdio = ["ignore", "ignore", "ignore", "pipe", "pipe"]
  return spawn(program, flags, { stdio, timeout: timeLimitMs })
}

// Gives a function that sends a DevTools command, and waits for its result.
function connect(browser, exited) {
  const waiting = []
  let unread = ""
  browser.stdio[4].setEncoding("utf8").on("data", text => {
    const messages = (unread + text).split("\0")
    unread = messages.pop()
    for (const message of messages.map(json => JSON.parse(json))) waiting[message.id]?.(message)
  })

  return async (method, params, sessionId) => {
    const id = waiting.length
    const reply = new Promise(resolve => waiting.push(resolve))
    browser.stdio[3].write(JSON.stringify({ id, method, params, sessionId }) + "\0")
    const { result, error } = await Promise.race([reply, exited])
    if (!result) throw new Error(`${method}: ${error?.message ?? "Chromium ended, or ran out of time"}`)
    return result
  }
}

async function openTab(sendToBrowser, address, firstScript) {
  const { targetId } = await sendToBrowser("Target.createTarget", { url: "about:blank" })
  const { sessionId } = await sendToBrowser("Target.attachToTarget", { targetId, flatten: true })
  const send = (method, params) => sendToBrowser(method, params, sessionId)

  async function evaluate(expression) {
    const { result, exceptionDetails } =
      await send("Runtime.evaluate", { expression, awaitPromise: true, returnByValue: true })
    if (exceptionDetails) throw new Error(exceptionDetails.exception.description)
    return result.value
  }

  // This is a real key press, since a browser allows no sound after a script's click.
  async function press(label) {
    const button = `[...document.querySelectorAll("button")]
      .find(button => (button.ariaLabel ?? button.textContent) === ${JSON.stringify(label)})`
    while (!(await evaluate(`Boolean(${button})`))) await sleep(50)
    await evaluate(`${button}.focus()`)
    await send("Input.dispatchKeyEvent", { type: "keyDown", key: "Enter", text: "\r" })
    await send("Input.dispatchKeyEvent", { type: "keyUp", key: "Enter" })
  }

  await send("Page.enable")
  await send("Page.setBypassCSP", { enabled: true })
  await send("Page.addScriptToEvaluateOnNewDocument", { source: firstScript })
  await send("Page.navigate", { url: address })
  return { evaluate, press }
}

// Calls `use` with a tab at this path. `firstScript` runs before the page's own, and is let off the
// page's content policy.
export async function withTab(path, firstScript, use) {
  const server = await serve(process.env.SITE)
  const profile = await mkdtemp(join(tmpdir(), "maze-"))
  const browser = launch(profile)
  const exited = once(browser, "exit")
  try {
    const address = `http://127.0.0.1:${server.address().port}${path}`
    await use(await openTab(connect(browser, exited), address, firstScript))
  } finally {
    browser.kill()
    await exited
    server.close()
    await rm(profile, { recursive: true, force: true, maxRetries: 10 })
  }
}
