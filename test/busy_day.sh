#!/bin/sh
# Runs the built server with far more trips on one date than a survey would have, and claims a day,
# which is then handed over.
exec node --input-type=module <<'END'
import assert from "node:assert/strict";
import { spawn } from "node:child_process";
import { once } from "node:events";
import { mkdtempSync, rmSync } from "node:fs";
import { createServer } from "node:net";
import { tmpdir } from "node:os";
import { setTimeout as sleep } from "node:timers/promises";

const probe = createServer().listen(0, "127.0.0.1");
await once(probe, "listening");
const { port } = probe.address();
await once(probe.close(), "close");

const site = `http://127.0.0.1:${port}`;
const folder = mkdtempSync(`${tmpdir()}/busy-day-`);
const admin = { email: "admin@example.com", password: "a-password" };
const settings = { PORT: port, DATA: `${folder}/data`, ADMIN_EMAIL: admin.email, ADMIN_PASSWORD: admin.password };
// Nothing listens on the relay's port, so an invitation is saved and its mail goes nowhere.
const mail = { SMTP: "127.0.0.1:1", MAIL_FROM: "app@example.com", SITE_URL: site };
const server = spawn(process.env.PROGRAM, { env: { ...process.env, ...settings, ...mail }, stdio: "ignore", timeout: 120_000 });
const stopped = once(server, "exit");
let cookie = "";

async function call(name, args) {
  console.time(name);
  const reply = await fetch(`${site}/_calls/${name}`, {
    method: "POST",
    headers: { "content-type": "application/json", "idempotency-key": crypto.randomUUID(), origin: site, cookie },
    body: JSON.stringify(args),
  });
  const body = await reply.text();
  console.timeEnd(name);
  assert.equal(reply.status, 200, body);
  cookie ||= reply.headers.getSetCookie().map(line => line.split(";")[0]).join("; ");
  return JSON.parse(body);
}

// A hundred terminals make a ring. Every 20 minutes from 05:00, a bus takes 50 to reach the next.
const date = new Date(Date.now() + 3 * 86_400_000).toISOString().slice(0, 10);
const clock = minute => new Date(minute * 60_000).toISOString().slice(11, 16);
const listings = Array.from({ length: 5_000 }, (_, i) => {
  const [stop, leaves] = [i % 100, 300 + 20 * Math.floor(i / 100)];
  const [origin, destination] = [`Stop ${stop}`, `Stop ${(stop + 1) % 100}`];
  return { route: `${stop}`, date, origin, departs: clock(leaves), destination, arrives: clock(leaves + 50) };
});

try {
  const isUp = () => fetch(`${site}/healthz`).then(reply => reply.ok, () => false);
  for (let tries = 0; tries < 300 && !(await isUp()); tries++) await sleep(100);
  await call("account/sign_in", admin);
  assert.equal((await call("trips/add_all", { listings })).new, 5_000);

  const terminals = await call("terminals/list", {});
  const [first] = terminals;

  // With a break, the sixteenth ride arrives at 21:30. Such an offer also searches for a later finish.
  const wishes = {
    finish_at: terminals.find(terminal => terminal.name === "Stop 16").id,
    asked_break: { minutes: 30, from: "12:00", until: "14:00" },
  };
  const wishing = finish => call("planning/offer", { terminal: first.id, date, begin: "05:00", finish, ...wishes });
  const began = performance.now();
  const thwarted = await wishing("21:00");
  assert.ok(performance.now() - began < 1_000, "an offer comes within a second");
  assert.deepEqual([thwarted.rides.length, thwarted.without_wishes, thwarted.too_late.length], [0, 16, 16]);
  const wished = await wishing("21:30");
  assert.deepEqual([wished.rides.length, wished.shown_break.position, wished.starts.length], [16, 8, 16]);

  const offer = await call("planning/offer", { terminal: first.id, date, begin: "05:00", finish: "22:00" });
  assert.equal(offer.rides.at(-1).destination, "Stop 17");
  await call("planning/claim_day", { shift: offer.shift, seen: { rides: offer.rides } });

  const { entries } = await call("board/trips_on", { date });
  assert.equal(entries.filter(entry => entry.status === "claimed").length, 17);
  assert.equal((await call("board/roster", { date })).days[0].rides.length, 17);
  assert.equal(await call("terminals/rides_to_come", { id: first.id }), 1);

  await call("people/invite", { name: "Bo", email: "bo@example.com", role: "surveyor" });
  const bo = (await call("people/list", {})).find(person => person.name === "Bo");
  const [held] = (await call("board/roster", { date })).days;
  await call("handover/hand_over", { day_id: held.id, seen: offer.rides.slice(1), colleague_id: bo.id, why: "Off sick" });
  const { days } = await call("board/roster", { date });
  assert.deepEqual(days.map(day => [day.surveyor, day.rides.length]), [["Admin", 1], ["Bo", 16]]);
} finally {
  server.kill();
  await stopped;
  rmSync(folder, { recursive: true });
}
END
