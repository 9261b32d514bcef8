# NAME  PAGE_BYTES  BUFFER_BYTES  BITS_PER_SECOND  ACK_MICROSECONDS
soil    512         4096          50000            120000
