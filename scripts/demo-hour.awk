# Prints a made-up server's recording of one hour of 2027-01-08, for the examples in README.md.
#
#   awk -v hour=5 -f scripts/demo-hour.awk
#
# Its web thread is sampled each second, and from 05:20 UTC it mostly waits for a lock.
BEGIN {
  midnight = 1799366400
  outage = midnight + 5 * 3600 + 20 * 60
  for (second = 0; second < 3600; second++) {
    time = midnight + hour * 3600 + second
    work = time >= outage && second % 4 < 3 ? "query;lock" : second % 2 ? "render" : "query;read"
    printf "%d000000000\tweb\tmain;serve;%s\n", time, work
    if (second % 4 == 0) printf "%d000000000\tgc\n", time
  }
}
