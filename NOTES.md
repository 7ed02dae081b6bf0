# Notes

## Open questions about the spec
The relay can't see into anyone's head. Wherever it can't tell work from waiting, it doesn't charge.
- **Is work after "I'll look into it" billable?** Not today. Any reply may be a question, so it stops
  the clock until the client has written again. That also makes the second line of a reply free.
- **What if she reads a new line before she has answered the last one?** The clock starts over, since
  the earlier line may have been "hold on, I'll get the log". To keep her time, she replies first.
- **What if she reads a line and replies hours later, or never?** Nothing is charged.
- **What happens when the prepaid hours run out?** The chat goes on, the balance goes below zero, and
  both sides see it. Cutting a client off would stop them from arranging to pay.

## Rules that must always hold
1. No moment is billed twice: the seconds billed to all clients never add up to more than the time
   that passed.
2. A client is never charged for time spent waiting for their reply.
3. Nobody sees a line meant for somebody else.
4. Every second taken from a client's hours is on the timesheet, beside the messages behind it.
5. A message, a payment or a charge that was confirmed is never lost or rewritten.
