// These are the defaults that README.md lists.
expect Plan {} == Plan { photons: 20_000, along: 20, across: 3, bounce_limit: 10_000, seed: 1 }
