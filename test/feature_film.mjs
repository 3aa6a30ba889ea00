#!/usr/bin/env node
// Plans a feature-length film on the built server, and checks its calls against a sum done by hand.
import assert from "node:assert/strict";
import { admin, adminSettings, newClient, withServer } from "./built_server.mjs";

const call = newClient();

// Each of 61 puppets has 8 parts that stand 1,000 frames. The hero is in all 1,500 shots of 100
// frames, and each of the others is in 25.
async function planFilm() {
  const puppets = [];
  for (let p = 0; p <= 60; p++) {
    puppets.push(await call("puppets/add", { details: { name: `Puppet ${p}`, note: "" } }));
    for (let part = 0; part < 8; part++) {
      await call("parts/add", { puppet_id: puppets[p], details: { name: `Part ${part}`, allowance: 1000 } });
    }
  }
  for (let shot = 0; shot < 1500; shot++) {
    const cast = [puppets[0], puppets[1 + (shot % 60)]];
    await call("shots/add", { plan: { code: `${shot}`, title: "A shot", cast, frames: 100 } });
  }
}

await withServer([process.env.PROGRAM], adminSettings, async () => {
  await call("account/sign_in", admin);
  await planFilm();

  // A part is repaired after every tenth shot, unless that was its last.
  const expected = 8 * (149 + 60 * 2);
  const { breaks } = await call("call_sheet/current");
  assert.equal(breaks.flatMap((each) => each.calls).length, expected);
  const order = await call("schedule/running_order");
  assert.equal(order.flatMap((shot) => shot.parts).length, expected);
});
