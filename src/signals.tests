expect mask_text(1 | bit(63)) == "\{0 63}"
expect mask_text(every_signal) == "\{1-63}"
