# Two Weeks Away

An HTTP service that suspends a settlement clerk for their yearly absence, lends their duties to
colleagues, and checks that the absence was real.
