#!/usr/bin/env node
// Takes the largest complaint that's allowed through all three stages on the built server, with
// every round of questions, kills that, and reads it back after a restart. Then it fills the desk
// with 400 more, takes away their handler, and leaves them all stuck at once.
import assert from "node:assert/strict";
import { call, invited, logged, signIn, start, stop } from "./support/server.mjs";

const numbers = Array.from({ length: 20 }, (_, i) => i + 1);

// Each of these characters takes four bytes.
const passage = "𝔞".repeat(4000);
const remedy = "𝔟".repeat(1000);
const question = "𝔠".repeat(2000);

async function upholdAll(handler, id, stage) {
  const { result: bench } = await call(handler, "assigning/bench", { id });
  const handler_id = bench.candidates.find((candidate) => candidate.is_me).id;
  await call(handler, "assigning/assign", { seen: bench.assignment, handler_id });
  for (const round of [2 * stage - 1, 2 * stage]) {
    await call(handler, "asking/ask", { id, stage, round, questions: numbers.map((number) => ({ number, text: question })) });
    await call(ann, "asking/send_replies", { id, round, replies: numbers.map((number) => ({ number, text: passage })) });
  }

  const rulings = numbers.map((number) => ({ number, verdict: { upheld: remedy }, reason: passage }));
  await call(handler, "deciding/issue_findings", { id, stage, rulings, replied: 2 * stage });
}

await start();
const ann = await signIn("ann@example.com");
const points = numbers.map((row) => ({ row, grievance: passage, remedy }));
const written = { title: "Everything", subjects: [], points };
const { result: id } = await call(ann, "filing/file", { written });

const answers = numbers.map((number) => ({ number, choice: { appeal: passage } }));
for (const stage of [1, 2, 3]) {
  await upholdAll(await invited(ann, `handler${stage}`, "handler"), id, stage);
  if (stage < 3) await call(ann, "deciding/answer_findings", { id, stage, answers });
}

await stop();
await start();
const { result: letter } = await call(ann, "letter/assemble", { id });

assert.equal(letter.is_final, true);
assert.deepEqual(
  letter.outcomes.map((outcome) => [outcome.number, outcome.handler, outcome.reason === passage]),
  numbers.map((number) => [number, "handler3", true]),
);

const { result: file } = await call(ann, "case_file/open", { id });
assert.deepEqual(
  file.points.map((point) => point.questions.map((it) => it.text === question && it.reply.given.text === passage)),
  numbers.map(() => Array(6).fill(true)),
);

const members = new Map();  // by complaint
for (let i = 0; i < 40; i++) {
  const member = await invited(ann, `member${i}`, "member");
  for (let made = 0; made < 10; made++) members.set((await call(member, "filing/file", { written })).result, member);
}

const { result: desk } = await call(ann, "lists/desk", {});
assert.equal(desk.length, 400);

// Ann rules on each, and its member appeals and names Bea. Handler 1 takes it.
const bea = await invited(ann, "bea", "admin");
const first = await signIn("handler1@example.com");
const { result: accounts } = await call(ann, "people/list", {});
const idOf = (name) => accounts.find((it) => it.email === `${name}@example.com`).id;
const rulings = numbers.map((number) => ({ number, verdict: "rejected", reason: "No." }));
const appeals = numbers.map((number) => ({ number, choice: { appeal: "Yes." } }));
for (const [id, member] of members) {
  await call(ann, "assigning/assign", { seen: { id, stage: 1, handler_id: null }, handler_id: idOf("ann") });
  await call(ann, "deciding/issue_findings", { id, stage: 1, rulings, replied: 0 });
  await call(member, "deciding/answer_findings", { id, stage: 1, answers: appeals });
  await call(member, "subjects/add", { id, person_ids: [idOf("bea")] });
  await call(first, "assigning/assign", { seen: { id, stage: 2, handler_id: null }, handler_id: idOf("handler1") });
}

// Cy is new, so can only have heard of a complaint because it lost its handler.
await invited(ann, "cy", "handler");
await call(bea, "people/set_role", { id: idOf("handler1"), role: "member" });
for (const id of members.keys()) await logged(new RegExp(`cy@example.com.*A complaint needs a handler \\(${id}\\)`));

const { result: everyone } = await call(bea, "people/list", {});
for (const { id, role } of everyone) if (role === "handler") await call(bea, "people/set_role", { id, role: "member" });
const { result: stuck } = await call(ann, "stuck/list", {});
assert.deepEqual(stuck.map((it) => it.id).sort(), [...members.keys()].sort());
assert.deepEqual((await call(bea, "stuck/list", {})).result, []);
for (const id of members.keys()) await logged(new RegExp(`No handler is eligible for a complaint \\(${id}\\)`));
await stop();
