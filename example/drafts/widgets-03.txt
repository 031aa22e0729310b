1.  Introduction

   This document says how widgets find each other.

2.  Retries

   A client MUST retry a lost request after 30 seconds.  It gives up
   after three tries.

3.  Security

   Servers MAY accept unsigned announcements.

4.  Names

   A widget's name is at most 64 bytes of UTF-8.
