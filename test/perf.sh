#!/bin/sh
# Takes some of perf's output through the converter and the built program, $PROGRAM.
set -e
converter="$(dirname "$0")/../scripts/from-perf.awk"

printf '   71     0.000000500: \n\t  1a34f read\n\t   32f7 run(int, char)\n\n' > perf.txt
printf '   72  1800000000.123456789: \n\n' >> perf.txt
printf '500\t71\trun(int, char);read\n1800000000123456789\t72\n' > expected
awk -f "$converter" perf.txt | "$PROGRAM" pack -o perf.sqz
"$PROGRAM" unpack perf.sqz -o actual
diff expected actual

if echo '71 0.5: 1a34f read' | awk -f "$converter" 2> /dev/null; then
  echo "a recording with no call stacks should be refused"
  exit 1
fi

# A pipeline's exit code is pack's, so pack has to fail when the converter does.
expect_refusal() {
  cp perf.sqz kept.sqz
  if awk -f "$converter" bad.txt 2> /dev/null | "$PROGRAM" pack -o kept.sqz 2> /dev/null ||
    ! cmp -s perf.sqz kept.sqz; then
    echo "this should be refused, and the old archive kept:"
    cat bad.txt
    exit 1
  fi
}

# A stack with source lines in it, from `perf script -F +srcline`.
printf '   71     0.000000500: \n\t  1a34f read\n  read.c:26\n\t   32f7 main\n\n' > bad.txt
expect_refusal

# A stray line is refused wherever it is.
for line in $(seq "$(wc -l < perf.txt)"); do
  sed "${line}a\\
stray" perf.txt > bad.txt
  expect_refusal
done

# So is the output of a perf that died, unless it ends just after a sample.
first_sample=$(sed '/^$/q' perf.txt | wc -c)
for size in $(seq 0 $(($(wc -c < perf.txt) - 1))); do
  head -c "$size" perf.txt > bad.txt
  if [ "$size" -ne "$first_sample" ]; then expect_refusal; fi
done

# So are frames that have lost their sample.
tail -n +2 perf.txt > bad.txt
expect_refusal
