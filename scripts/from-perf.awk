# Converts the output of Linux's perf to a recording:
#
#   perf record -g -- COMMAND
#   perf script --ns -F tid,time,ip,sym | awk -f scripts/from-perf.awk
#
# A semicolon in a function's name becomes a colon, as it does for a flame graph.

function finish_sample() {
  if (start != "") print start (depth > 0 ? "\t" frames : "")
  start = ""
  depth = 0
}

# A frame is an address and a name. The innermost comes first.
/^\t/ {
  sub(/^[ \t]*[0-9a-f]+ /, "")
  gsub(/;/, ":")
  frames = depth++ > 0 ? $0 ";" frames : $0
  next
}

# A sample starts with its thread and its time. The time stays as text, since awk would round it.
NF == 2 && $2 ~ /^[0-9]+\.[0-9]+:$/ {
  finish_sample()
  time = $2
  gsub(/[.:]/, "", time)
  while (time ~ /^0./) time = substr(time, 2)
  start = time "\t" $1
  next
}

NF > 0 {
  print "from-perf: line " NR " is neither a sample nor a frame" > "/dev/stderr"
  exit 1
}

END { finish_sample() }
