# spillway
An allocator that shares a fixed region of pages among many growing partitions, and spills some of
them to a simulated disk when it runs out.
