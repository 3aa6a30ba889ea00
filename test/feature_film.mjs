#!/usr/bin/env node
// Plans a feature-length film on the built server, and checks its calls and visits against sums done
// by hand. Then it makes every shot too long for a part, logs them all, corrects the first, adds
// frames to the last, and records a visit.
import assert from "node:assert/strict";
import { admin, adminSettings, newClient, withServer } from "./built_server.mjs";

const call = newClient();

// Each of 61 puppets has 8 parts that stand 1,000 frames. The hero is in all 1,500 shots of 100
// frames, and each of the others is in 25.
async function planFilm() {
  const puppets = [];
  for (let p = 0; p <= 60; p++) {
    puppets.push(await call("puppets/add", { details: { name: `Puppet ${p}`, note: "" } }));
    for (let part = 0; part < 8; part++) {
      await call("parts/add", { puppet_id: puppets[p], details: { name: `Part ${part}`, allowance: 1000 } });
    }
  }
  for (let shot = 0; shot < 1500; shot++) {
    const cast = [puppets[0], puppets[1 + (shot % 60)]];
    await call("shots/add", { plan: { code: `${shot}`, title: "A shot", cast, frames: 100 } });
  }
  return puppets;
}

const wearOf = async (id) => (await call("parts/of_puppet", { id }))[0].forecast.wear;

// Takes the hero out of the first shot, and puts all the others in.
async function correctFirstShot(order, [hero, ...others]) {
  const tallies = [];
  for (const { id, plan } of order) {
    tallies.push(await call("counts/log", { seen: { id, cast: plan.cast }, frames: 100 }));
  }
  const { id, logged_at } = tallies[0];
  const { frames, ...was } = order[0].plan;
  await call("shots/correct", { id, logged_at, change: { was, now: { ...was, cast: others } } });
  assert.equal(await wearOf(hero), 1499 * 100);
  assert.equal(await wearOf(others[0]), 25 * 100);
  assert.equal(await wearOf(others[59]), 26 * 100);
}

// With a margin of 10 a shot counts as 110 frames, so a puppet has a visit after every ninth.
async function checkVisits(order) {
  await call("overruns/set_margin", { change: { was: 0, now: 10 } });
  const { visits, called_visits, called_repairs } = await call("visits/sheet");
  assert.equal(visits.length, 166 + 60 * 2);
  assert(visits.every((visit) => visit.parts.length === 8));
  assert.deepEqual([called_visits, called_repairs], [149 + 60 * 2, 8 * (149 + 60 * 2)]);
  const visitsBefore = async (shot) => (await call("visits/before_shot", { id: order[shot].id })).length;
  assert.deepEqual([await visitsBefore(9), await visitsBefore(10), await visitsBefore(540)], [1, 0, 2]);
}

// A puppet that's in every shot gets a part that can't stand any of them.
async function checkLongShots(order, puppet_id) {
  assert.deepEqual(await call("long_shots/flags"), []);
  await call("parts/add", { puppet_id, details: { name: "Whisker", allowance: 99 } });
  const flags = await call("long_shots/flags");
  assert.deepEqual(flags.map((flag) => flag.shot.id), order.map((shot) => shot.id));
}

// Takes the last shot from 100 frames to the most that it can have, and then logs it as it was.
async function addFrames({ id, plan: { cast } }, hero) {
  const { frames } = await call("counts/add_frames", { seen: { id, cast }, extra: 999_900 });
  assert.equal(frames, 1_000_000);
  assert.equal(await wearOf(hero), 1499 * 100 + 999_900);
  const in_place_of = await call("counts/own_count", { id });
  await call("counts/log", { seen: { id, cast }, frames: 100, in_place_of });
}

// Repairs all of the hero's parts, in the break before its last shot.
async function recordVisit(puppet_id) {
  const { parts, breaks } = await call("visit_repairs/choices", { puppet_id });
  const ticked = parts.map(({ id, name }) => ({ id, name }));
  await call("visit_repairs/record", { puppet_id, ticked, break_number: breaks[1].number, note: "" });
  const listed = await call("parts/of_puppet", { id: puppet_id });
  assert.deepEqual(listed.map((part) => part.forecast.wear), Array(9).fill(100));
}

await withServer([process.env.PROGRAM], adminSettings, async () => {
  await call("account/sign_in", admin);
  const puppets = await planFilm();

  // A part is repaired after every tenth shot, unless that was its last.
  const expected = 8 * (149 + 60 * 2);
  const { breaks } = await call("call_sheet/current");
  assert.equal(breaks.flatMap((each) => each.calls).length, expected);
  const order = await call("schedule/running_order");
  assert.equal(order.flatMap((shot) => shot.parts).length, expected);

  await checkVisits(order);
  await checkLongShots(order, puppets[0]);
  await correctFirstShot(order, puppets);
  await addFrames(order.at(-1), puppets[0]);
  await recordVisit(puppets[0]);
});
