# Notes

## Open questions
- **Who checks a password?** The spec doesn't say, so the application does. It holds APP_TOKEN, and can start a session for any user that it names. It has no route to end one, as after a ban.
- **What happens at the cap on devices?** The new sign-in wins, and the device that was renewed longest ago is signed out. Refusing it would lock out someone whose old devices are lost.
- **Does the grace period pause while the service is down?** It doesn't. A device whose reply was lost in a crash, and who can't retry until the grace period is over, is taken for a copy and has to sign in again.
- **How long is an ended session listed?** For 365 days. Then it's deleted, and its tokens are refused as unknown.

## Rules that must always hold
1. Each of my renewal tokens is replaced once. If I retry the latest one within the grace period, I get exactly the same replacement, and nothing changes.
2. If a spent token of mine comes back in any other way, that whole chain ends, and my other devices stay signed in.
3. No session of mine outlives its idle limit or its total lifetime, and renewing never extends the lifetime.
4. A session that has ended never works again, and the reason that I'm shown never changes.
5. I'm never signed in on more devices than the cap, and none is signed out to make room while there is room.
6. Nobody else can see or end my sessions, and a made-up token does nothing.
