#!/usr/bin/env node
// Follows "Starting it" in README.md, whose commands it reads from there.
import assert from "node:assert/strict";
import { mkdirSync, readFileSync, symlinkSync } from "node:fs";
import { admin, newClient, waitFor, withServer } from "./built_server.mjs";

const readme = readFileSync(`${import.meta.dirname}/../README.md`, "utf8");
const instructions = readme.split(/^## /m).find((section) => section.startsWith("Starting it\n"));
const [build, start] = instructions.match(/(?<=^ {4})\S.*/gm);

// Whoever runs this has done the build, so this only puts its result where it would be.
assert.equal(build, "stet build");
mkdirSync("tmp");
symlinkSync(process.env.PROGRAM, "tmp/main");

const filledIn = start.replace("you@example.com", admin.email).replace("…", admin.password);

// The links to an address that the log has, oldest first.
function linksTo(email, log) {
  const mails = log.matchAll(/mail: not sent, to "(.+?)": .*\n.*mail: +"(.+)"\n/g);
  return [...mails].filter(([, to]) => to === email).map(([, , link]) => link);
}

async function choosePassword(link, password) {
  const [page, code] = link.split("#");
  assert.equal(page, `${process.env.URL}/reset`);
  await newClient()("reset/set_password", { code, password });
}

// Returns the role that they have once they're in.
async function signIn(email, password) {
  const call = newClient();
  await call("account/sign_in", { email, password });
  return (await call("account/me")).role;
}

async function bringOnBoard(office, role, printed) {
  const email = `${role}@example.com`;
  await office("people/invite", { name: role, email, role });
  const invitation = await waitFor(`${role}'s invitation`, () => linksTo(email, printed.stderr)[0]);
  await choosePassword(invitation, "first-password");
  assert.equal(await signIn(email, "first-password"), role);

  await assert.rejects(choosePassword(invitation, "other-password"), /This link has been used/);
  await assert.rejects(signIn(email, "other-password"), /don't match an account/);
  assert.equal(await signIn(email, "first-password"), role);

  await newClient()("reset/send_link", { email });
  const reset = await waitFor(`${role}'s reset link`, () => linksTo(email, printed.stderr)[1]);
  await choosePassword(reset, "second-password");
  assert.equal(await signIn(email, "second-password"), role);
  await assert.rejects(signIn(email, "first-password"), /don't match an account/);
}

await withServer(["sh", "-c", `exec env ${filledIn}`], {}, async (printed) => {
  const office = newClient();
  await office("account/sign_in", admin);
  for (const role of ["animator", "workshop", "producer", "admin"]) {
    await bringOnBoard(office, role, printed);
  }

  // A development build also prints mail if SMTP isn't set, but the one that a studio runs doesn't.
  const [, reason] = printed.stderr.match(/mail: WARNING: (.*), so mail is printed here/);
  assert.equal(reason, "SMTP is log", `only a development build prints mail when ${reason}`);
});
