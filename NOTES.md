# Notes

## Open questions about the spec

- **May a conversation change a plan?** The spec says that only an obstacle does, so here a
  conversation never changes where anyone goes or what they use. It changes what they say when they
  get there: Ruth goes to the post office either way, but writes yes instead of no.
- **Must the cat follow the sunbeam?** Here it may settle only in the sunlit room, but it may always
  sleep on where it is, or go to the basket.

## Rules that must always hold

1. Nobody uses a thing while the cat is on it.
2. Nobody moves a sleeping cat: whoever is under it stays where they are.
3. Nobody changes a plan until they have come to the cat's room and found it in their way.
4. People talk only when they share a room, and nobody has the same conversation twice.
5. The comparison day differs from yours only through where the cat slept.
6. The cat's only power is choosing where to sleep. Looking, listening and asking change nothing.
