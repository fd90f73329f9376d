#!/bin/sh
# Moves a guest of 64 GiB whose 2.8 billion writes are too many for one index. It takes about a
# minute and 8 GiB, so run it by hand, on Linux: `stet build && slow/large_guest.sh tmp/main`.
set -eu

most_kib=$((10 * 1024 * 1024))  # Both memories, held whole, would take 128 GiB.

out=$(mktemp)
trap 'rm -f "$out"' EXIT
"$1" --memory 64G --workload flood --max-throttle 100 > "$out" &
pid=$!

# It's stopped as soon as it's over the limit, so that a failure doesn't take the computer with it.
while kib=$(awk '/^VmHWM:/ { print $2 }' "/proc/$pid/status" 2> /dev/null) && [ -n "$kib" ]; do
  if [ "$kib" -gt "$most_kib" ]; then
    kill "$pid"
    echo "it took over $most_kib KiB"
    exit 1
  fi

  sleep 0.1
done

wait "$pid"
grep -F 'equaled the original' "$out"
