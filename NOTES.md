# Notes

## Open questions
SPEC.md is a short brief, so these were decided here. The owner may want them otherwise.
- **What is a flare-up?** It's taken to be all that followed from one spark, if that includes two
  heated messages or comes to eight messages of any kind. So a wave of cheering counts too.
- **Does slow mode count from a post made before it was turned on?** Yes, which is the stricter
  reading.
- **Does a short timeout cut a longer one short?** No. Whichever ends later holds.
- **What else has to match in a replay?** The templates, the viewers and the stream events, which
  the app supplies, and the version of this library.

## Rules that must always hold
1. A viewer never posts during a timeout.
2. A viewer never posts sooner than slow mode allows.
3. A deleted message provokes only viewers who had already seen it.
4. Replaying with the same seed and moderator actions produces exactly the same chat.
5. A viewer who has left never posts again.
6. A flare-up's tree tells the truth: it has all that followed from its spark, each message is under
   the one that provoked it, and a flare-up that's reported as over never grows.
7. A call that's refused changes nothing.
