# Hotel Linen Loop
A server that follows a hotel's linen around the laundry loop. SPEC.md says what it's for.
