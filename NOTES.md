# Notes

## Open questions
- **What may a newcomer be told?** Someone who hasn't joined is at no star, so no distance applies to them. They can't pick a star or probe one, and names needn't be unique, so neither gives anything away. But they are told when no star is free, which says that every star has been settled by now.
- **May one person hold two settlements?** Nothing can stop it, or stop two players from phoning each other. The rules below are about what the server tells each settlement.

## Rules that must always hold
1. Nothing that I'm shown, whether a report, a refusal or a score, depends on an event whose light hasn't reached my star.
2. Each message reaches me exactly once, in the year that its distance dictates, even if I'm away or the server crashes.
3. My standing instructions act only on what my settlement knows, and never agree to worse terms than I set.
4. A trade never makes or loses goods. My ship comes home with its cargo or with the price that I asked.
5. My telescope shows each star exactly as it was when the light left.
6. My chart says that two messages crossed exactly when each left before the other arrived.
7. Nobody can look through my telescope or act for my settlement without my key.
