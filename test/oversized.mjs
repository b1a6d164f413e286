#!/usr/bin/env node
// Sends the built server requests that are as large as it will read, from an ordinary member of a
// large association. None may keep a core busy, since other people's requests wait for it.
import assert from "node:assert/strict";
import { call, invited, signIn, start, stop } from "./support/server.mjs";

await start();
const ann = await signIn("ann@example.com");
const bo = await invited(ann, "bo", "member");
for (let i = 0; i < 1000; i++) {
  await call(ann, "people/invite", { name: `Member ${i}`, email: `m${i}@example.com`, role: "member" });
}

// Each of these takes well under 0.1 s, so the limit leaves room for a slow machine.
async function checkQuick(name, body) {
  const began = performance.now();
  await call(bo, name, body);
  const seconds = (performance.now() - began) / 1000;
  assert.ok(seconds < 3, `${name} took ${seconds.toFixed(1)} s`);
}

await checkQuick("directory/search", { words: "é".repeat(900_000) });
await stop();
