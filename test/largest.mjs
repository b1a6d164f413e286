#!/usr/bin/env node
// Takes the largest complaint that's allowed through all three stages on the built server, kills
// that, and reads the letter back after a restart.
import assert from "node:assert/strict";
import { spawn } from "node:child_process";
import { once } from "node:events";
import { setTimeout as sleep } from "node:timers/promises";

const { PROGRAM, URL: site } = process.env;
const password = "a-long-password";
const numbers = Array.from({ length: 20 }, (_, i) => i + 1);

// Each of these characters takes four bytes.
const passage = "𝔞".repeat(4000);
const remedy = "𝔟".repeat(1000);

let server;
let log;
process.on("exit", () => server?.kill("SIGKILL"));

async function start() {
  const env = { ...process.env, SMTP: "log", ADMIN_EMAIL: "ann@example.com", ADMIN_PASSWORD: password };
  log = "";
  server = spawn(PROGRAM, { env, timeout: 120_000 });
  for (const output of [server.stdout, server.stderr]) output.on("data", (text) => (log += text));
  await logged(/listening on/);
}

async function stop() {
  server.kill("SIGKILL");
  await once(server, "close");
}

async function logged(pattern) {
  for (let tries = 0; tries < 600 && !pattern.test(log); tries++) await sleep(50);
  assert.match(log, pattern);
  return log.match(pattern);
}

async function call(cookie, name, body) {
  const headers = { cookie, origin: site, "content-type": "application/json" };
  const reply = await fetch(`${site}/_calls/${name}`, { method: "POST", headers, body: JSON.stringify(body) });
  const result = await reply.json();
  assert.equal(reply.status, 200, `${name}: ${result?.message}`);
  return { result, cookies: reply.headers.getSetCookie() };
}

async function signIn(email) {
  const { cookies } = await call("", "account/sign_in", { email, password });
  return cookies.map((cookie) => cookie.split(";")[0]).join("; ");
}

async function newHandler(admin, name) {
  const email = `${name}@example.com`;
  log = "";
  await call(admin, "people/invite", { name, email, role: "handler" });
  const [, code] = await logged(/reset#(\w+)"/);
  await call("", "reset/set_password", { code, password });
  return signIn(email);
}

async function upholdAll(handler, id, stage) {
  const { result: bench } = await call(handler, "assigning/bench", { id });
  const handler_id = bench.candidates.find((candidate) => candidate.is_me).id;
  await call(handler, "assigning/assign", { seen: bench.assignment, handler_id });
  const rulings = numbers.map((number) => ({ number, verdict: { upheld: remedy }, reason: passage }));
  await call(handler, "deciding/issue_findings", { id, stage, rulings });
}

await start();
const ann = await signIn("ann@example.com");
const points = numbers.map((row) => ({ row, grievance: passage, remedy }));
const { result: id } = await call(ann, "filing/file", { written: { title: "Everything", subjects: [], points } });

const answers = numbers.map((number) => ({ number, choice: { appeal: passage } }));
for (const stage of [1, 2, 3]) {
  await upholdAll(await newHandler(ann, `handler${stage}`), id, stage);
  if (stage < 3) await call(ann, "deciding/answer_findings", { id, stage, answers });
}

await stop();
await start();
const { result: letter } = await call(ann, "letter/assemble", { id });
await stop();

assert.equal(letter.is_final, true);
assert.deepEqual(
  letter.outcomes.map((outcome) => [outcome.number, outcome.handler, outcome.reason === passage]),
  numbers.map((number) => [number, "handler3", true]),
);
