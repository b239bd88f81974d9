+---------------------------------+
| o                               |
|                                 |
|                                 |
|                                 |
|                                 |
+---------------------------------+
ball at 3,1
ball at 5,2
ball at 7,3
+---------------------------------+
|                                 |
|                                 |
|                                 |
|                                 |
|         o                       |
+---------------------------------+
ball at 11,3
ball at 13,2
ball at 15,1
+---------------------------------+
|                 o               |
|                                 |
|                                 |
|                                 |
|                                 |
+---------------------------------+
ball at 19,1
ball at 21,2
ball at 23,3
+---------------------------------+
|                                 |
|                                 |
|                                 |
|                                 |
|                         o       |
+---------------------------------+
ball at 27,3
ball at 29,2
ball at 31,1
