#!/usr/bin/env node
// Plays a year of 365 sheets and over 12,000 orders on the built server, and then times the list and
// every sheet. Each count is short and none is signed off, so the sheets are as long as they can be.
// Then every count is corrected, which puts the whole year's corrections on the open sheet.
import assert from "node:assert/strict";
import { spawn } from "node:child_process";
import { randomUUID } from "node:crypto";
import { mkdtempSync, rmSync } from "node:fs";
import { tmpdir } from "node:os";
import { join } from "node:path";
import { setTimeout as sleep } from "node:timers/promises";

const [days, machines, ordersPerDay, password] = [365, 12, 33, "a-long-password"];
const folder = mkdtempSync(join(tmpdir(), "a-year-"));
const server = spawn(process.env.PROGRAM, {
  env: {
    PORT: process.env.PORT,
    DATA: join(folder, "data"),
    SMTP: "log",
    ADMIN_EMAIL: "max@example.com",
    ADMIN_PASSWORD: password,
  },
});

// The server prints each invitation.
let printed = "";
for (const stream of [server.stdout, server.stderr]) {
  stream.on("data", (text) => (printed = (printed + text).slice(-20_000)));
}

async function post(cookie, name, body) {
  const headers = { cookie, "content-type": "application/json", "idempotency-key": randomUUID() };
  const reply = await fetch(`${process.env.URL}/_calls/${name}`, { method: "POST", headers, body: JSON.stringify(body) });
  const text = await reply.text();
  assert.equal(reply.status, 200, `${name}: ${text}`);
  return { value: JSON.parse(text), headers: reply.headers };
}

async function signIn(email) {
  const { headers } = await post("", "account/sign_in", { email, password });
  const cookie = headers.getSetCookie().map((line) => line.split(";")[0]).join("; ");
  return async (name, body = {}) => (await post(cookie, name, body)).value;
}

async function waitFor(find) {
  for (let tries = 0; tries < 300; tries++, await sleep(100)) {
    const found = await find();
    if (found) return found;
  }

  assert.fail(`The server printed:\n${printed}`);
}

async function fillOrder(manager, attendant, machine, kinds) {
  const lots = kinds.map((kind) => ({ kind, count: 2 }));
  const number = await attendant("orders/place", { machine, on_order: [], lots, note: "" });
  await manager("packing/pack", { seen: await manager("packing/proposal", { number, declined: [] }) });
  const counted = lots.map((lot, i) => (i === 0 ? { ...lot, count: 1 } : lot));
  await attendant("receiving/confirm", { number, counted, note: "" });
}

async function playYear(manager, attendant) {
  for (let number = 1; number <= machines; number++) await manager("machines/add", { number, place: "" });
  await manager("stock/add_usual_kinds");
  const kinds = (await attendant("orders/kinds")).slice(0, 3);
  for (let day = 0; day < days; day++) {
    await manager("stock/take_delivery", { lots: kinds.map((kind) => ({ kind, count: 2 * ordersPerDay })), note: "" });
    await Promise.all(Array.from({ length: machines }, async (_, lane) => {
      for (let i = lane; i < ordersPerDay; i += machines) await fillOrder(manager, attendant, lane + 1, kinds);
    }));

    const began = await manager("closing/books");
    await manager("closing/close", { began, tallies: began.lots.map(({ count }) => ({ count, reason: "" })) });
  }
}

try {
  await waitFor(() => fetch(`${process.env.URL}/healthz`).then((reply) => reply.ok, () => false));
  const manager = await signIn("max@example.com");
  await manager("people/invite", { name: "Ann", email: "ann@example.com", role: "attendant" });
  const [, code] = await waitFor(() => printed.match(/http:\S+#([\w.-]+)/));
  await post("", "reset/set_password", { code, password });
  const attendant = await signIn("ann@example.com");
  await playYear(manager, attendant);

  let slowest = 0;
  async function timed(name, body, person = manager) {
    const start = performance.now();
    const value = await person(name, body);
    slowest = Math.max(slowest, performance.now() - start);
    return value;
  }

  // Each bag is short of one 50¢ roll.
  const list = await timed("sheets/list", { query: { page_size: 100 } });
  assert.equal(list.total, days + 1);
  assert.deepEqual(list.rows.slice(0, 2).map((row) => row.difference), [0, -50 * ordersPerDay]);
  for (let number = 1; number <= days + 1; number++) {
    const { figures } = await timed("sheets/one", { number });
    assert.equal(figures.unsigned.length, Math.min(number, days) * ordersPerDay);
  }

  const { wanted } = await attendant("orders/one", { number: 1 });
  await Promise.all(Array.from({ length: machines }, async (_, lane) => {
    for (let number = lane + 1; number <= days * ordersPerDay; number += machines) {
      await timed("receiving/correct", { number, counted: wanted, note: "Bottom of the bag" }, attendant);
    }
  }));

  const { figures } = await timed("sheets/one", { number: days + 1 });
  assert.deepEqual([figures.machines_total.counted, figures.unsigned], [50 * days * ordersPerDay, []]);
  const { rows } = await timed("sheets/list", { query: { page_size: 100 } });
  assert.deepEqual(rows.slice(0, 2).map((row) => row.difference), [50 * days * ordersPerDay, -50 * ordersPerDay]);

  console.log(`The slowest reply took ${Math.round(slowest)} ms.`);
  assert.ok(slowest < 1_000);
} finally {
  server.kill();
  await new Promise((resolve) => (server.exitCode === null ? server.on("exit", resolve) : resolve()));
  rmSync(folder, { recursive: true });
}
