// Runs the built server for the scripts in test/. Its first admin is Ann.
import assert from "node:assert/strict";
import { spawn } from "node:child_process";
import { once } from "node:events";
import { setTimeout as sleep } from "node:timers/promises";

const { PROGRAM, URL: site } = process.env;
const password = "a-long-password";

let server;
let log;
process.on("exit", () => server?.kill("SIGKILL"));

export async function start() {
  const env = { ...process.env, SMTP: "log", ADMIN_EMAIL: "ann@example.com", ADMIN_PASSWORD: password };
  log = "";
  server = spawn(PROGRAM, { env, timeout: 120_000 });
  for (const output of [server.stdout, server.stderr]) output.on("data", (text) => (log += text));
  await logged(/listening on/);
}

export async function stop() {
  server.kill("SIGKILL");
  await once(server, "close");
}

export async function logged(pattern) {
  for (let tries = 0; tries < 600 && !pattern.test(log); tries++) await sleep(50);
  assert.match(log, pattern);
  return log.match(pattern);
}

export async function call(cookie, name, body, status = 200) {
  const headers = { cookie, origin: site, "content-type": "application/json" };
  const reply = await fetch(`${site}/_calls/${name}`, { method: "POST", headers, body: JSON.stringify(body) });
  const result = await reply.json();
  assert.equal(reply.status, status, `${name}: ${result?.message}`);
  return { result, cookies: reply.headers.getSetCookie() };
}

export async function signIn(email) {
  const { cookies } = await call("", "account/sign_in", { email, password });
  return cookies.map((cookie) => cookie.split(";")[0]).join("; ");
}

// Returns their cookie.
export async function invited(admin, name, role) {
  const email = `${name}@example.com`;
  log = "";
  await call(admin, "people/invite", { name, email, role });
  const [, code] = await logged(/reset#(\w+)"/);
  await call("", "reset/set_password", { code, password });
  return signIn(email);
}
