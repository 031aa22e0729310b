3 objections in 6 messages: 1 unanswered, 1 answered, 1 withdrawn.

== UNANSWERED ==

O2  M2  2026-03-03  Ann Lee <ann@example.org>
    | [OBJECTION] Section 3 lets anyone on the network pose as a widget. Signatures have to be
    | required.
  It's against draft-widgets-02, and the text is the same in draft-widgets-03 (2026-03-09).

== RAISED AGAINST TEXT THAT HAS SINCE CHANGED ==

O1  withdrawn
  It's against draft-widgets-02.
  The text at "A client MUST retry a lost request afte…" changed in draft-widgets-03 (2026-03-09).

O3  answered
  It's against draft-widgets-02.
  The text at "at most 16 bytes of ASCII" changed in draft-widgets-03 (2026-03-09).

== RAISED AGAINST TEXT THAT MAY HAVE CHANGED ==

None.

== RULINGS ==

O3 is answered by M5 because -03 changed the limit

O2 is not answered by M3

M6 is checked because Dee sent that to Ann alone
  This quotes an objection whose own message wasn't found. It isn't counted.
    | [OBJECTION] Thirty seconds is too long for a light switch.

== TO CHECK BY HAND ==

None.

== COURSE OF EACH OBJECTION ==

O1  withdrawn
  M2  2026-03-03  Ann Lee <ann@example.org>  raised it
    | [OBJECTION] That's far too soon for a satellite link, where a reply can still be on its
    | way.
  M3  2026-03-04  Bob Roy <bob@example.org>  answered it
    | Good point. The next draft will say 30 seconds.
  M6  2026-03-11  Ann Lee <ann@example.org>  withdrew it
    | [WITHDRAW] Thirty seconds works for us.
  It's against draft-widgets-02.
  The text at "A client MUST retry a lost request afte…" changed in draft-widgets-03 (2026-03-09).

O2  unanswered
  M2  2026-03-03  Ann Lee <ann@example.org>  raised it
    | [OBJECTION] Section 3 lets anyone on the network pose as a widget. Signatures have to be
    | required.
  M3  2026-03-04  Bob Roy <bob@example.org>  didn't answer it, by ruling
  It's against draft-widgets-02, and the text is the same in draft-widgets-03 (2026-03-09).

O3  answered
  M4  2026-03-05  Cy Tanaka <cy@example.org>  raised it
    | [OBJECTION names] With "at most 16 bytes of ASCII", we can't write our own products'
    | names.
  M5  2026-03-10  Bob Roy <bob@example.org>  tried to withdraw it, which only its author can do
    | [WITHDRAW names] I think that this one is moot now.
  M5  2026-03-10  Bob Roy <bob@example.org>  answered it, by ruling
  It's against draft-widgets-02.
  The text at "at most 16 bytes of ASCII" changed in draft-widgets-03 (2026-03-09).

== THREADS ==

[widgets] Last call for draft-widgets-02
  M1  2026-03-02  Pat Chair <chair@example.org>  <call@example.org>
    M2  2026-03-03  Ann Lee <ann@example.org>  <ann1@example.org>  re M1
    M4  2026-03-05  Cy Tanaka <cy@example.org>  <cy1@example.org>  re M1

Retry timer (was: Re: [widgets] Last call for draft-widgets-02) (split from M2)
  M3  2026-03-04  Bob Roy <bob@example.org>  <bob1@example.org>  re M2
    missing <lost@example.org>  re M3
      M6  2026-03-11  Ann Lee <ann@example.org>  <ann2@example.org>  re <lost@example.org>

[widgets] draft-widgets-03 is out
  M5  2026-03-10  Bob Roy <bob@example.org>  <bob2@example.org>
