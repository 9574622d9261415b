#!/bin/sh
# Converts deep documents where there's little stack: in both builds for the web, as tests and as
# libraries, and on a host's thread of 2 MiB.
set -u

out=$(mktemp -d)
trap 'rm -rf "$out"' EXIT

as_tests() {
  stet test test/small_stack/deep.tests "--$1"
}

from_node() {
  stet build test/small_stack/deep.stet --lib "$1" -o "$out/$1" &&
    node --input-type=module -e "(await import('$out/$1/index.js')).convertDeepDocuments()"
}

from_python() {
  stet build test/small_stack/deep.stet --lib python -o "$out/python" &&
    python3 -m zipfile -e "$out"/python/*.whl "$out/packages" &&
    PYTHONPATH="$out/packages" python3 -B -c "
import concurrent.futures, threading, stet_deep
threading.stack_size(2 << 20)
concurrent.futures.ThreadPoolExecutor().submit(stet_deep.convert_deep_documents).result()"
}

status=0
for run in "as_tests js" "as_tests wasm" "from_node js" "from_node wasm" from_python; do
  if $run; then echo "ok: $run"; else echo "FAILED: $run"; status=1; fi
done
exit $status
