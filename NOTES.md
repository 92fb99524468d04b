# Notes

## Rules that must always hold
1. No tank gets a meal twice. A feeding that may have happened counts as given, and is flagged.
2. No tank is fed sooner than its minimum gap, or more than its daily ration.
3. A missed meal is served late if the gap and the ration allow it, and is otherwise dropped.
4. Only the controller that holds the lock dispenses, and never while another dispenser is running.
5. When the leader dies, the standby takes over, even if the last journal entry is half written or a
   dispenser is stuck.
6. When the leader freezes, the standby runs the alarm command.
