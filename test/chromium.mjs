// Drives the built server and a real Chromium, for what a scene's tabs can't show. The scripts
// beside this file import it.
import { spawn } from "node:child_process"
import { mkdtempSync, rmSync } from "node:fs"
import { tmpdir } from "node:os"
import { join } from "node:path"
import { setTimeout as sleep } from "node:timers/promises"

const origin = `http://127.0.0.1:${process.env.PORT ?? 8090}`
const folder = mkdtempSync(join(tmpdir(), "water-"))
const children = []
let log = ""

process.on("SIGTERM", () => process.exit(1))
process.on("exit", () => {
  for (const child of children) process.kill(-child.pid, "SIGKILL")
  rmSync(folder, { recursive: true, force: true, maxRetries: 10 })
})

// Each child leads a group, so that ending it ends its own children too.
function launch(program, args, options) {
  const child = spawn(program, args, { detached: true, ...options })
  children.push(child)
  child.on("exit", () => children.splice(children.indexOf(child), 1))
  return child
}

// Returns the first answer that's true, and fails if there's none in time.
export async function within(seconds, what, ask) {
  for (const end = Date.now() + seconds * 1000; Date.now() < end; await sleep(100)) {
    const answer = await ask()
    if (answer) return answer
  }

  throw new Error(`not within ${seconds} seconds: ${what}`)
}

export async function startServer() {
  const env = { ...process.env, PORT: new URL(origin).port, DATA: join(folder, "data"), SMTP: "log" }
  const server = launch(process.env.PROGRAM ?? "tmp/main", [], { env })
  for (const output of [server.stdout, server.stderr]) output.on("data", text => (log += text))
  await within(60, "the server starts", () => fetch(`${origin}/healthz`).then(it => it.ok, () => false))
}

async function post(path, args, cookie = "") {
  const reply = await fetch(`${origin}/_calls/${path}`, {
    method: "POST",
    headers: { "content-type": "application/json", "idempotency-key": crypto.randomUUID(), cookie },
    body: JSON.stringify(args),
  })

  if (!reply.ok) throw new Error(`${path} gave ${reply.status}: ${await reply.text()}`)
  return reply
}

export async function joined(name) {
  const account = { name, email: `${crypto.randomUUID()}@example.com`, password: "a-password" }
  await post("account/join", account)
  const mail = new RegExp(`to "${account.email}".*\\n.*mail: +(\\S+)\\n`)
  const [, code] = await within(30, "a code is mailed", () => log.match(mail))
  const reply = await post("account/join", { ...account, code })
  const cookies = reply.headers.getSetCookie().map(line => line.split(";")[0])
  return { cookies, call: async (path, args) => (await post(path, args, cookies.join("; "))).json() }
}

// The first of `players` founds a village, and the rest join it in order.
export async function settled(players, name = "Reed Bend") {
  const id = await players[0].call("villages/found", { name })
  const { invitation } = await players[0].call("villages/show", { id })
  for (const guest of players.slice(1)) await guest.call("invitations/accept", { code: invitation })

  // Has whoever is next build only stilts, that many times.
  async function takeTurns(count) {
    for (let taken = 0; taken < count; taken++) {
      const { number, turn } = await players[0].call("seasons/latest", { id })
      await players[turn.seat].call("seasons/build", { id, number, turn: turn.number, rooms: 0 })
    }
  }

  const start = pace => players[0].call("seasons/start", { id, pace })
  return { id, path: `/villages/${id}`, start, takeTurns }
}

// Starts a browser that's signed in as `person`. Each tab that's opened hides the one before.
export function browserOf(person, flags = []) {
  const chromium = launch(
    process.env.CHROME ?? process.env.CHROME_PATH ?? "chromium",
    ["--headless", "--no-sandbox", "--remote-debugging-pipe", "--window-size=1280,900", ...flags,
      `--user-data-dir=${mkdtempSync(join(folder, "profile-"))}`],
    { stdio: ["ignore", "ignore", "ignore", "pipe", "pipe"] },
  )

  const waiting = []
  let unread = ""
  chromium.stdio[4].setEncoding("utf8").on("data", text => {
    const messages = (unread + text).split("\0")
    unread = messages.pop()
    for (const message of messages.map(it => JSON.parse(it))) waiting[message.id]?.(message)
  })

  async function send(method, params, sessionId) {
    const { result, error } = await new Promise(answer => {
      const id = waiting.push(answer) - 1
      chromium.stdio[3].write(JSON.stringify({ id, method, params, sessionId }) + "\0")
    })

    if (error || result.exceptionDetails) throw new Error(`${method}: ${JSON.stringify(error ?? result)}`)
    return result
  }

  async function openTab(path) {
    const { targetId } = await send("Target.createTarget", { url: "about:blank" })
    const { sessionId } = await send("Target.attachToTarget", { targetId, flatten: true })
    for (const [, name, value] of person.cookies.map(it => it.match(/(.*?)=(.*)/))) {
      await send("Network.setCookie", { name, value, url: origin }, sessionId)
    }

    // Calls a function in the page, and returns its result.
    async function run(code, ...args) {
      const expression = `(${code})(...${JSON.stringify(args)})`
      return (await send("Runtime.evaluate", { expression, returnByValue: true }, sessionId)).result.value
    }

    await send("Page.navigate", { url: origin + path }, sessionId)
    await within(60, `${path} is drawn`, () => run(() => document.readyState == "complete" && !!document.querySelector("main")))
    return { path, run }
  }

  return { openTab }
}
