# shadowsync
Differential synchronization for any value that you can diff and patch.
