203.0.113.10  # behind a diamond, and a router that rations its replies
203.0.113.20  # the same way, and then two silent hops
198.51.100.7  # some flows go around a loop, and some are dropped
