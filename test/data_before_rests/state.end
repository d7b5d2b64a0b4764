
1637010827 1539 6 2 1334
