! A simulated 868 MHz PCB antenna, a little off tune, behind a short trace.
# MHz S RI R 50
760 -0.15443 -0.80558
762 -0.16437 -0.79998
764 -0.17430 -0.79417
766 -0.18422 -0.78814
768 -0.19412 -0.78190
770 -0.20400 -0.77543
772 -0.21385 -0.76874
774 -0.22367 -0.76182
776 -0.23345 -0.75468
778 -0.24318 -0.74730
780 -0.25286 -0.73969
782 -0.26248 -0.73185
784 -0.27204 -0.72377
786 -0.28152 -0.71544
788 -0.29093 -0.70688
790 -0.30025 -0.69808
792 -0.30948 -0.68903
794 -0.31860 -0.67974
796 -0.32762 -0.67020
798 -0.33653 -0.66042
800 -0.34530 -0.65040
802 -0.35395 -0.64013
804 -0.36246 -0.62961
806 -0.37082 -0.61885
808 -0.37902 -0.60785
810 -0.38705 -0.59661
812 -0.39491 -0.58513
814 -0.40259 -0.57340
816 -0.41008 -0.56145
818 -0.41736 -0.54926
820 -0.42444 -0.53685
822 -0.43129 -0.52420
824 -0.43792 -0.51134
826 -0.44432 -0.49826
828 -0.45046 -0.48497
830 -0.45636 -0.47147
832 -0.46199 -0.45776
834 -0.46735 -0.44387
836 -0.47243 -0.42978
838 -0.47723 -0.41551
840 -0.48173 -0.40106
842 -0.48593 -0.38645
844 -0.48981 -0.37168
846 -0.49338 -0.35676
848 -0.49662 -0.34170
850 -0.49953 -0.32650
852 -0.50211 -0.31118
854 -0.50433 -0.29574
856 -0.50621 -0.28021
858 -0.50773 -0.26458
860 -0.50890 -0.24887
862 -0.50969 -0.23309
864 -0.51012 -0.21725
866 -0.51018 -0.20136
868 -0.50986 -0.18544
870 -0.50916 -0.16949
872 -0.50808 -0.15354
874 -0.50662 -0.13758
876 -0.50478 -0.12164
878 -0.50256 -0.10573
880 -0.49995 -0.08986
882 -0.49696 -0.07403
884 -0.49359 -0.05828
886 -0.48984 -0.04260
888 -0.48571 -0.02701
890 -0.48121 -0.01152
892 -0.47634 0.00385
894 -0.47110 0.01909
896 -0.46550 0.03419
898 -0.45954 0.04914
900 -0.45323 0.06393
902 -0.44658 0.07855
904 -0.43959 0.09298
906 -0.43226 0.10721
908 -0.42461 0.12124
910 -0.41665 0.13505
912 -0.40837 0.14864
914 -0.39980 0.16199
916 -0.39093 0.17510
918 -0.38179 0.18796
920 -0.37237 0.20055
922 -0.36269 0.21288
924 -0.35275 0.22494
926 -0.34258 0.23671
928 -0.33217 0.24820
930 -0.32155 0.25940
932 -0.31071 0.27029
934 -0.29968 0.28089
936 -0.28845 0.29118
938 -0.27705 0.30117
940 -0.26548 0.31084
942 -0.25376 0.32020
944 -0.24190 0.32924
946 -0.22990 0.33796
948 -0.21778 0.34637
950 -0.20554 0.35445
952 -0.19321 0.36221
954 -0.18079 0.36966
956 -0.16828 0.37679
958 -0.15571 0.38359
960 -0.14307 0.39009
962 -0.13039 0.39626
964 -0.11767 0.40213
966 -0.10491 0.40768
968 -0.09213 0.41293
970 -0.07934 0.41787
972 -0.06655 0.42251
974 -0.05376 0.42685
976 -0.04098 0.43090
978 -0.02822 0.43466
980 -0.01549 0.43813
