# Notes

## Open questions
1. **Which license service and which tools?** SPEC.md names none. The reclaimer calls three small
   HTTP services, which README.md describes. A site has to put those in front of what it runs.
2. **Can freed licenses be reserved for the waiter?** It's assumed that they can't. The service hands
   them out, so someone else in its queue may get them first. The waiter then gets a new plan.
3. **Who may object or resume?** Anyone who can write the reclaimer's folder, for any session.
4. **What is an hour recovered?** The report gives two numbers: the hours that parked sessions'
   licenses were out of their hands, and the part of those in which someone else really used them.

## Rules that must always hold
1. My session is parked only as part of a plan that frees everything that some waiter needs, and only
   if that plan couldn't do without it.
2. I'm always warned first, and get the whole warning time to answer.
3. If I use my session after the warning, or object, it isn't parked.
4. A license counts as free only when the license service says so.
5. My work is never lost. No session lets go until every session in its plan has saved, and nothing
   is ever killed.
6. I can get my parked session back, even if the reclaimer crashed in between.
