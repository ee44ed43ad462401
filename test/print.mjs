#!/usr/bin/env node
// Has Chromium print the built page to a PDF. A real print doesn't wait for the page to redraw, as
// the page tests do, so only this shows that the load sheet is there in time. It also checks how
// the sheet breaks across pages.
import assert from "node:assert/strict"
import { spawn } from "node:child_process"
import { once } from "node:events"
import { mkdtempSync, readFileSync, rmSync } from "node:fs"
import { createServer } from "node:http"
import { tmpdir } from "node:os"
import { extname, join } from "node:path"
import { setTimeout as sleep } from "node:timers/promises"

const types = { ".html": "text/html", ".js": "text/javascript", ".css": "text/css" }
const server = createServer((request, response) => {
  const path = request.url === "/" ? "index.html" : request.url
  try {
    const body = readFileSync(join(process.env.SITE, path))
    response.writeHead(200, { "content-type": types[extname(path)] ?? "text/plain" }).end(body)
  } catch {
    response.writeHead(404).end()
  }
})

await once(server.listen(0, "127.0.0.1"), "listening")

// Chromium won't start as root with its sandbox on. It's only shown this project's page.
const profile = mkdtempSync(join(tmpdir(), "print-"))
const flags = ["--headless", "--remote-debugging-pipe", `--user-data-dir=${profile}`]
if (process.getuid?.() === 0) flags.push("--no-sandbox")
const chromium = spawn(process.env.CHROME_PATH ?? "chromium", flags, {
  stdio: ["ignore", "ignore", "ignore", "pipe", "pipe"],
  timeout: 120_000,
})

const closed = once(chromium, "close")
const waiting = new Map()
let unread = ""
chromium.stdio[4].setEncoding("utf8").on("data", text => {
  const messages = (unread + text).split("\0")
  unread = messages.pop()
  for (const message of messages.map(it => JSON.parse(it))) waiting.get(message.id)?.(message)
})

let sessionId
async function call(method, params = {}) {
  const id = waiting.size + 1
  chromium.stdio[3].write(JSON.stringify({ id, method, params, sessionId }) + "\0")
  const reply = await Promise.race([new Promise(resolve => waiting.set(id, resolve)), closed])
  assert.ok(reply.result, `${method} failed: ${JSON.stringify(reply)}`)
  return reply.result
}

async function evaluate(expression) {
  return (await call("Runtime.evaluate", { expression })).result.value
}

// Waits for an element, and then focuses and clicks it.
async function click(selector) {
  const element = `document.querySelector(${JSON.stringify(selector)})`
  while (!(await evaluate(`${element} !== null`))) await sleep(50)
  await evaluate(`${element}.focus(); ${element}.click(); ${element}.select?.()`)
}

// The headings on the paper, which are the only text that a PDF keeps plainly.
async function printedHeadings() {
  const { data } = await call("Page.printToPDF", { generateDocumentOutline: true })
  const pdf = Buffer.from(data, "base64").toString("latin1")
  return [...pdf.matchAll(/\/Title \((.*)\)/g)].map(match => match[1])
}

async function expectSheet(title) {
  const sections = ["Estimated load on each hook", "What hangs from the hooks", "Proposed order"]
  const headings = await printedHeadings()
  for (const heading of [title, ...sections]) assert.ok(headings.includes(heading), `${headings}`)
}

// A PDF doesn't say where its rows fell. So this pours the sheet into narrow columns of many
// heights, which Chromium breaks as it does pages, and gives the rows that were cut in two.
function rowsCutByBreaks() {
  const sheet = document.querySelector(".sheet")
  const cut = new Set()
  for (let height = 500; height < 600; height += 7) {
    sheet.style.cssText = `columns: 1; column-fill: auto; width: 320px; height: ${height}px`
    for (const row of sheet.querySelectorAll("tbody tr")) {
      if (row.getClientRects().length > 1) cut.add(row.innerText)
    }
  }

  sheet.style.cssText = ""
  return [...cut].join("\n")
}

try {
  const url = `http://127.0.0.1:${server.address().port}/`
  const { targetId } = await call("Target.createTarget", { url })
  sessionId = (await call("Target.attachToTarget", { targetId, flatten: true })).sessionId
  await call("Emulation.setFocusEmulationEnabled", { enabled: true })

  // Only the headings can be read from the paper, so this keeps the verdict as it goes to be printed.
  const keepVerdict = `printedVerdict = document.querySelector(".banner").innerText`
  for (const text of ["15 kg", "0"]) {
    await click("[aria-label='Limit of hook B']")
    await evaluate(`addEventListener("beforeprint", () => ${keepVerdict}, { once: true })`)
    await call("Input.insertText", { text })
    await expectSheet("Dance floor cloud")
    assert.match(await evaluate("printedVerdict"), /hook B's limit wasn't taken, and 20 kg was used/)
    await click("[role=tab]")
  }

  await click("[aria-label='Limit of hook B']")
  await call("Input.insertText", { text: "15" })
  await expectSheet("Dance floor cloud")
  assert.match(await evaluate("document.body.innerText"), /Hook B is over its limit/)

  await click(".particulars input")
  await call("Input.insertText", { text: "Ana and Jo" })
  await expectSheet("Ana and Jo")

  await click("[role=tab]")
  await click("[aria-label=Help]")
  await click("dialog h2")
  await expectSheet("Ana and Jo")

  // The plan has changed, so New asks first.
  await click(".masthead [aria-haspopup]")
  await click("[role=menuitem]")
  await click("dialog h2")
  await expectSheet("Ana and Jo")

  // Long names make tall rows, and a limit that's being typed leaves the focus on the whole sheet.
  const plan = JSON.parse(await evaluate("localStorage.plan"))
  for (const piece of plan.pieces) piece.name += " over the head table, left"
  await evaluate(`localStorage.plan = ${JSON.stringify(JSON.stringify(plan))}`)
  await evaluate(`dispatchEvent(new StorageEvent("storage", { key: "plan" }))`)
  await click("[role=tab]")
  await click("[aria-label='Limit of hook B']")
  await call("Input.insertText", { text: "25" })
  await expectSheet("Ana and Jo")
  assert.match(await evaluate("document.querySelector('#steps').innerText"), /over the head table/)
  await call("Emulation.setEmulatedMedia", { media: "print" })
  const ring = await evaluate("getComputedStyle(document.activeElement).outlineStyle")
  const cut = await evaluate(`(${rowsCutByBreaks})()`)
  assert.deepEqual({ ring, cut }, { ring: "none", cut: "" })
} finally {
  sessionId = undefined
  await call("Browser.close").catch(() => chromium.kill())
  await closed
  server.close()
  rmSync(profile, { recursive: true, force: true, maxRetries: 10 })
}
