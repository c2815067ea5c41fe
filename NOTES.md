# Notes

## Open questions
- **Who is "its representative" in a pin?** It could be today's owner, or whoever has the district in a proposal. A pin means today's owner unless it names someone else.
- **How many accounts does a district have?** The spec counts accounts moved, but doesn't list them in what managers send. A district may give its number, and otherwise counts as one.
- **What if today's territories already break the rules?** The server mends them, and counts those moves against the allowance. If it finds no way to, it refuses the scenario.
- **Who may call?** The spec names no sign-in, so anyone who can reach the port may. Nothing is saved, and a connection sees only its own calls.

## Rules that must always hold
1. In every proposal, each district has exactly one representative.
2. In every proposal, each territory is connected and includes its representative's home.
3. No proposal moves more accounts than I allowed, counted from today's owners.
4. Once my pin is acknowledged, every later proposal honors it. A refused pin changes nothing.
5. The hours and the accounts moved that a proposal shows are the true ones.
6. One scenario never changes another's proposals or pins.
