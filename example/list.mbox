From chair@example.org Mon Mar  2 09:00:00 2026
Message-ID: <call@example.org>
From: Pat Chair <chair@example.org>
Date: Mon, 2 Mar 2026 09:00:00 +0000
Subject: [widgets] Last call for draft-widgets-02

Please send your final comments by March 16th.

From ann@example.org Tue Mar  3 10:00:00 2026
Message-ID: <ann1@example.org>
In-Reply-To: <call@example.org>
From: Ann Lee <ann@example.org>
Date: Tue, 3 Mar 2026 10:00:00 +0000
Subject: Re: [widgets] Last call for draft-widgets-02

Hi all,

> A client MUST retry a lost request after 5 seconds.

[OBJECTION] That's far too soon for a satellite link, where a reply can
still be on its way.

[OBJECTION] Section 3 lets anyone on the network pose as a widget.
Signatures have to be required.

Ann

From bob@example.org Wed Mar  4 11:00:00 2026
Message-ID: <bob1@example.org>
References: <call@example.org> <ann1@example.org>
From: Bob Roy <bob@example.org>
Date: Wed, 4 Mar 2026 11:00:00 +0000
Subject: Retry timer (was: Re: [widgets] Last call for draft-widgets-02)

On Tue, 3 Mar 2026, Ann Lee wrote:
> [OBJECTION] That's far too soon for a satellite link, where a
> reply can still be on its way.

Good point. The next draft will say 30 seconds.

> [OBJECTION] Section 3 lets anyone on the network pose as a widget.
> Signatures have to be required.

From cy@example.org Thu Mar  5 12:00:00 2026
Message-ID: <cy1@example.org>
In-Reply-To: <call@example.org>
From: Cy Tanaka <cy@example.org>
Date: Thu, 5 Mar 2026 21:00:00 +0900
Subject: Re: [widgets] Last call for draft-widgets-02

[OBJECTION names] With "at most 16 bytes of ASCII", we can't write our
own products' names.

From bob@example.org Tue Mar 10 08:00:00 2026
Message-ID: <bob2@example.org>
From: Bob Roy <bob@example.org>
Date: Tue, 10 Mar 2026 08:00:00 +0000
Subject: [widgets] draft-widgets-03 is out

[WITHDRAW names] I think that this one is moot now.

From ann@example.org Wed Mar 11 15:00:00 2026
Message-ID: <ann2@example.org>
References: <ann1@example.org> <bob1@example.org> <lost@example.org>
From: Ann Lee <ann@example.org>
Date: Wed, 11 Mar 2026 15:00:00 +0000
Subject: Re: Retry timer

Dee Okafor wrote:
> [OBJECTION] Thirty seconds is too long for a light switch.
>> Good point. The next draft will say 30 seconds.

[WITHDRAW] Thirty seconds works for us.
