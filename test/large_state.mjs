#!/usr/bin/env node
// Holds a roll call of 8,000 dams, which is more than Texas has, on the built server. It fails if a
// figure is wrong, and prints how long each call took.
import assert from "node:assert/strict";
import { spawn } from "node:child_process";
import { once } from "node:events";
import { setTimeout as sleep } from "node:timers/promises";

const damCount = 8000, countyCount = 250, riverLength = 20;
const admin = { email: "admin@example.com", password: "a-password" };
const { PROGRAM: program, PORT: port, URL: origin } = process.env;
const server = spawn(program, {
  env: { PORT: port, ADMIN_EMAIL: admin.email, ADMIN_PASSWORD: admin.password },
  stdio: "ignore",
  timeout: 120_000,
});
const stopped = once(server, "exit");
let cookie = "";

try {
  await untilListening();
  await call("account/sign_in", admin);
  await holdRollCall();
} finally {
  server.kill();
  await stopped;
}

async function holdRollCall() {
  const dittos = `${damRows()}\nB,",2,,\nC,",3,,`;
  await assert.rejects(call("importing/add_dams", { rows: dittos }), new RegExp(`Line ${damCount + 2}: `));
  assert.equal(await call("importing/add_dams", { rows: damRows() }), damCount);
  const rainfall = (await call("storms/counties")).map(({ county }) => ({ county, inches: 4 }));
  const details = { name: "Statewide", ended_at: "2020-01-01T00:00:00Z", rainfall };
  const storm_id = await call("storms/add", { details });

  const dam_id = (await call("checks/mine")).dams[0].id;
  await call("checks/send_report", { storm_id, dam_id, finding: "concern", inspected: "just_now", note: "Seepage." });
  const { tally, unanswered, concerns } = await call("boards/board", { storm_id });
  assert.deepEqual([tally.silent, tally.flagged], [damCount - 1, riverLength - 1]);
  assert.deepEqual(unanswered.slice(0, tally.flagged).map(dam => dam.id), concerns[0].flagged_ids);
  assert.equal((await call("overview/all")).open[0].first_to_call, "Dam 1");

  assert.equal((await call("concerns/outlook", { storm_id, id: concerns[0].id })).answer, "silent");
  await call("concerns/resolve", { id: concerns[0].id, reason: "A spring." });
  await recordAndWithdraw(storm_id, dam_id);
  const { standings } = await call("boards/board", { storm_id });
  await call("closing/close", { storm_id, seen: standings });
  assert.equal((await call("overview/all")).closed[0].tally.silent, damCount);
  await answerSeveralStorms(details, dam_id);
}

// One all clear, with the longest note, answers each open storm and leaves the closed one alone.
async function answerSeveralStorms(details, dam_id) {
  const names = Array.from({ length: 10 }, (_, i) => "🌊".repeat(79) + i);
  let storm_id;
  for (const name of names) storm_id = await call("storms/add", { details: { ...details, name } });
  const report = { storm_id, dam_id, finding: "all_clear", inspected: "just_now", note: "🌊".repeat(2000) };
  await assert.rejects(call("checks/send_report", { ...report, chosen_ago: 1e12 }), /before the storm ended/);
  assert.deepEqual((await call("checks/send_report", { ...report, chosen_ago: 0 })).storm_names, names.toReversed());
  const { open, closed } = await call("overview/all");
  assert.deepEqual(open.map(storm => storm.tally.all_clear), names.map(() => 1));
  assert.equal(closed[0].tally.all_clear, 0);
}

// Each text is as long as it may be, in the widest characters. The dam ends up unanswered again.
async function recordAndWithdraw(storm_id, dam_id) {
  const text = "🌊".repeat(2000), seen_at = new Date().toISOString();
  const answer = { storm_id, dam_id, seen_at, note: text };
  assert.equal((await call("dams/list")).length, damCount);
  await call("recording/record", { ...answer, finding: "concern", source: { someone_else: "🌊".repeat(100) } });
  const [concern] = (await call("boards/board", { storm_id })).concerns;
  assert.equal(concern.flagged_ids.length, riverLength - 1);
  await call("concerns/resolve", { id: concern.id, reason: text });

  await call("recording/record", { ...answer, finding: "all_clear", source: "state_inspection" });
  assert.equal((await call("overview/all")).open[0].tally.all_clear, 1);
  const [mistake] = (await call("follow_up/reports_and_calls", { storm_id, dam_id })).reports;
  await call("recording/withdraw", { id: mistake.id, reason: text });
}

// The admin owns the first dam, which is at the top of its river.
function damRows() {
  const rows = Array.from({ length: damCount }, (_, i) => {
    const next = (i + 1) % riverLength === 0 ? "" : `Dam ${i + 1}`;
    return `Dam ${i},County ${i % countyCount},3,${next},${i === 0 ? admin.email : ""}`;
  });
  return ["name,county,inches,downstream,owner", ...rows].join("\n");
}

async function call(name, args = {}) {
  const started = performance.now();
  const headers = { "content-type": "application/json", origin, cookie };
  const reply = await fetch(`${origin}/_calls/${name}`, { method: "POST", headers, body: JSON.stringify(args) });
  const text = await reply.text();
  assert.ok(reply.ok, `${name}: ${text}`);
  console.log(`${name}: ${Math.round(performance.now() - started)} ms`);
  cookie ||= reply.headers.getSetCookie().map(line => line.split(";")[0]).join("; ");
  return text && JSON.parse(text);
}

async function untilListening() {
  for (let tries = 0; tries < 300; tries++) {
    if (await fetch(`${origin}/healthz`).then(reply => reply.ok, () => false)) return;
    await sleep(100);
  }
  assert.fail("The server didn't start.");
}
