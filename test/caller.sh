#!/bin/sh
# Uses the library as its users do, from a project of their own.
set -eu

library=$(cd "$(dirname "$0")/.." && pwd)
scratch=$(mktemp -d)
trap 'rm -rf "$scratch"' EXIT
cd "$scratch"

stet new billing tool empty > /dev/null
cd billing
stet add "$library" provider/uptime
