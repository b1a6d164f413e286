#!/usr/bin/env node
// Sends the built server requests that are as large as it will read, from an ordinary member of a
// large association. None may keep a core busy, since other people's requests wait for it.
import assert from "node:assert/strict";
import { call, invited, signIn, start, stop } from "./support/server.mjs";

await start();
const ann = await signIn("ann@example.com");
const bo = await invited(ann, "bo", "member");
for (let i = 0; i < 1000; i++) {
  await call(ann, "people/invite", { name: `Member ${i}`, email: `m${i}@example.com`, role: "member" });
}

// Each of these takes well under 0.1 s, so the limit leaves room for a slow machine.
async function checkQuick(name, body, status, sender = bo) {
  const began = performance.now();
  await call(sender, name, body, status);
  const seconds = (performance.now() - began) / 1000;
  assert.ok(seconds < 3, `${name} took ${seconds.toFixed(1)} s`);
}

const point = { row: 0, grievance: "It leaks.", remedy: "Mend it." };
const written = { title: "The tap", subjects: [], points: [point] };
const { result: id } = await call(bo, "filing/file", { written });
const { result: accounts } = await call(ann, "people/list", {});
const everyone = accounts.filter((it) => it.is_invited).map((it) => it.id);

// These are the arguments that a member can send, and whose types set no limit.
const text = "é".repeat(900_000);
const many = (item) => Array.from({ length: 25_000 }, (_, i) => item(i));
const person_ids = many((i) => everyone[i % everyone.length]);
const subjects = person_ids.map((id) => ({ id, name: "" }));
await checkQuick("filing/file", { written: { ...written, subjects } }, 200);
await checkQuick("filing/file", { written: { ...written, points: many((row) => ({ ...point, row })) } }, 400);
await checkQuick("subjects/add", { id, person_ids }, 200);
await checkQuick("subjects/add", { id, person_ids: [text] }, 400);
await checkQuick("deciding/answer_findings", { id, stage: 1, answers: many((number) => ({ number, choice: "accept" })) }, 400);

// Ann asks, so that there's a round to reply to.
const { result: bench } = await call(ann, "assigning/bench", { id });
await call(ann, "assigning/assign", { seen: bench.assignment, handler_id: bench.candidates[0].id });
const repeated = many(() => ({ number: 1, text: "So?" }));
await checkQuick("asking/ask", { id, stage: 1, round: 1, questions: repeated }, 400, ann);
await checkQuick("asking/ask", { id, stage: 1, round: 1, questions: repeated.slice(0, 1) }, 200, ann);
await checkQuick("asking/send_replies", { id, round: 1, replies: repeated }, 400);
await checkQuick("asking/send_replies", { id, round: 1, replies: [{ number: 1, text }] }, 400);

for (const name of ["case_file/open", "assigning/bench", "letter/assemble", "evidence/list", "notes/mine"]) {
  await checkQuick(name, { id: text }, 404);
}

await checkQuick("directory/search", { words: text }, 200);
await checkQuick("directory/search", { words: "é ".repeat(600_000) }, 200);

// A thousand people share a name of the greatest length, and each is picked 25 times.
const name = "𝔞".repeat(100);
for (let i = 0; i < 1000; i++) await call(ann, "people/invite", { name, email: `n${i}@example.com`, role: "member" });
const namesakes = (await call(ann, "people/list", {})).result.filter((it) => it.name === name);
const picked = many((i) => ({ id: namesakes[i % namesakes.length].id, name: "" }));
await checkQuick("directory/search", { words: name }, 200);
await checkQuick("filing/file", { written: { ...written, subjects: picked } }, 200);
await checkQuick("subjects/add", { id, person_ids: picked.map((it) => it.id) }, 200);
await checkQuick("case_file/open", { id }, 200);
const { result: file } = await call(bo, "case_file/open", { id });
assert.equal(file.subjects.at(-1), `${name} (1,000 people)`);
await stop();
