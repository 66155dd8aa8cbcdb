/* Unlike an inline bdi, a block can't be ended early by a character in the name. */
bdi { display: inline-block; text-decoration: inherit }
