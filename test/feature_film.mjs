#!/usr/bin/env node
// Plans a feature-length film on the built server, and checks its calls against a sum done by hand.
// Then it logs every shot, and corrects the first.
import assert from "node:assert/strict";
import { admin, adminSettings, newClient, withServer } from "./built_server.mjs";

const call = newClient();

// Each of 61 puppets has 8 parts that stand 1,000 frames. The hero is in all 1,500 shots of 100
// frames, and each of the others is in 25.
async function planFilm() {
  const puppets = [];
  for (let p = 0; p <= 60; p++) {
    puppets.push(await call("puppets/add", { details: { name: `Puppet ${p}`, note: "" } }));
    for (let part = 0; part < 8; part++) {
      await call("parts/add", { puppet_id: puppets[p], details: { name: `Part ${part}`, allowance: 1000 } });
    }
  }
  for (let shot = 0; shot < 1500; shot++) {
    const cast = [puppets[0], puppets[1 + (shot % 60)]];
    await call("shots/add", { plan: { code: `${shot}`, title: "A shot", cast, frames: 100 } });
  }
  return puppets;
}

const wearOf = async (id) => (await call("parts/of_puppet", { id }))[0].forecast.wear;

// Takes the hero out of the first shot, and puts all the others in.
async function correctFirstShot(order, [hero, ...others]) {
  const tallies = [];
  for (const { id, plan } of order) {
    tallies.push(await call("counts/log", { seen: { id, cast: plan.cast }, frames: 100 }));
  }
  const { id, logged_at } = tallies[0];
  const { frames, ...was } = order[0].plan;
  await call("shots/correct", { id, logged_at, change: { was, now: { ...was, cast: others } } });
  assert.equal(await wearOf(hero), 1499 * 100);
  assert.equal(await wearOf(others[0]), 25 * 100);
  assert.equal(await wearOf(others[59]), 26 * 100);
}

await withServer([process.env.PROGRAM], adminSettings, async () => {
  await call("account/sign_in", admin);
  const puppets = await planFilm();

  // A part is repaired after every tenth shot, unless that was its last.
  const expected = 8 * (149 + 60 * 2);
  const { breaks } = await call("call_sheet/current");
  assert.equal(breaks.flatMap((each) => each.calls).length, expected);
  const order = await call("schedule/running_order");
  assert.equal(order.flatMap((shot) => shot.parts).length, expected);

  await correctFirstShot(order, puppets);
});
