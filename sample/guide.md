# Moving a ship

```console
$ sudo harbor move Ada 3 4 > log
$ cat ships.txt | xargs harbor dock
```
