#!/usr/bin/env node
// Follows "Starting it" in README.md, whose commands it reads from there.
import assert from "node:assert/strict";
import { mkdirSync, readFileSync, symlinkSync } from "node:fs";
import { admin, newClient, waitFor, withServer } from "./built_server.mjs";

const readme = readFileSync(`${import.meta.dirname}/../README.md`, "utf8");
const instructions = readme.split(/^## /m).find((section) => section.startsWith("Starting it\n"));
const [build, start] = instructions.match(/(?<=^ {4})\S.*/gm);

// Whoever runs this has done the build, so this only puts its result where it would be.
assert.equal(build, "stet build");
mkdirSync("tmp");
symlinkSync(process.env.PROGRAM, "tmp/main");

const filledIn = start.replace("you@example.com", admin.email).replace("…", admin.password);

await withServer(["sh", "-c", `exec env ${filledIn}`], {}, async (printed) => {
  const office = newClient();
  await office("account/sign_in", admin);
  await office("people/invite", { name: "Ann", email: "animator@example.com", role: "animator" });
  await waitFor("a link in the log", () => printed.stderr.includes("/reset#"));
});
