# Pitch Counts and Rest

An HTTP service that meters high school pitchers' throws against daily limits and required rest.
